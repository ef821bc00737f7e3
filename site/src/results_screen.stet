// A closed round's results.
import browser
import icons { Icon }
import locale
import router
import ../../src/download
import ../../src/results { ClosedRound, ItemAverage, RoundResults }
import ./layout { Shell }
import ./standings_table { StandingsTable }
import ./words

view ResultsScreen(round: Text? = none) at "/results" in Shell {
  live closed = await Server.results.closed_rounds()
  live found = await Server.results.of_round(round)

  <title>"Results"</title>
  if @found is some(shown) {
    <header>
      <h1>"{words.month(shown.month)} results"</h1>
      <RoundPicker closed={@closed} shown_id={shown.id}/>
      <DownloadButton/>
    </header>
    <Results shown={shown}/>
  } else {
    <h1>"Results"</h1>
    <p class="empty">"There are no results yet. They appear here when a round closes."</p>
  }
}

view RoundPicker(closed: List<ClosedRound>, shown_id: Text) {
  <select aria-label="Round" value={shown_id} on.change={router.push("/results?round={value}")}>
    for round in closed {
      <option value={round.id}>{words.month(round.month)}</option>
    }
  </select>
}

view DownloadButton() {
  <button
    class="wide-only"
    on.click={
      scores = await Server.download.all_scores()
      Files.download(File([scores], "scores.csv"))
    }
  >
    <Icon name={icons.download}/>"Download all"
  </button>
}

view Results(shown: RoundResults) {
  live scores = shown.standings.filter_map(standing => standing.scores)

  <Highlights shown={shown}/>
  if not @scores.is_empty() and @scores.all(it => it.comparisons == 0) {
    <p class="alert">
      "Nothing is adjusted in this round. That begins once two different teams have scored the same area."
    </p>
  }
  <StandingsTable shown={shown}/>
  if not shown.item_averages.is_empty() { <ItemAverages averages={shown.item_averages}/> }
}

pub view Highlights(shown: RoundResults) {
  live adjusted = shown.standings.filter_map(standing => standing.scores?.adjusted)
  live winners =
    shown.standings.filter(standing => standing.rank == 1).map(standing => standing.host.name)

  best = @adjusted.max() else return

  <dl class="stats">
    <div>
      <dt>"Tidiest area"</dt>
      <dd>
        if @winners.size > 3 { "{@winners.size} teams tied" } else { "{locale.list(@winners)}" }
      </dd>
      <dd>"{words.points(best)} adjusted"</dd>
    </div>
    if shown.standings.first_where(standing => standing.host.is_mine) is some(ours)
        and ours.scores is some(scores)
        and ours.rank is some(rank) {
      <div>
        <dt>"Your area"</dt>
        <dd>{words.points(scores.adjusted)}</dd>
        <dd>"Rank {rank} of {@adjusted.size}, originally {words.points(scores.original)}"</dd>
        <dd><a href="/results/{shown.id}/{ours.host.id}">"Read your report"</a></dd>
      </div>
    }
    <div>
      <dt>"Factory average"</dt>
      <dd>
        {words.points((2 * @adjusted.sum(it => Int(it)) + @adjusted.size) / (2 * @adjusted.size))}
      </dd>
      <dd>"{@adjusted.size} of {shown.standings.size} areas scored"</dd>
    </div>
  </dl>
}

view ItemAverages(averages: List<ItemAverage>) {
  <section>
    <header>
      <h2>"Item by item"</h2>
      <p class="muted">"The factory's average mark, out of 5"</p>
    </header>
    <dl class="averages">
      for i, average in averages key i {
        <div>
          <dt>{average.title}</dt>
          <dd class="track" aria-hidden="true">
            <span style.width="{average.mark * 20.0}%"></span>
          </dd>
          <dd class="number">{locale.number(average.mark, decimals: 1)}</dd>
        </div>
      }
    </dl>
  </section>
}
