// The board of ideas worth borrowing.
import icons { Icon }
import ../../src/ideas { ListedIdea, Search, Selection, Stage }
import ./layout { Shell }
import ./words

const page_size = 30

table selection_label(selection: Selection) -> Str {
  :everything     => "All"
  :borrowed_by_us => "We're borrowing"
  :from_our_area  => "From our area"
}

view IdeasScreen(
  edit search: Search = "",
  edit show: Selection = :everything,
  edit limit: Size = page_size,
) at "/ideas" in Shell {
  live board = await Server.ideas.board(@search, @show, @limit)

  <title>"Ideas"</title>
  <header>
    <hgroup>
      <h1>"Ideas worth borrowing"</h1>
      <p>"Every visit brings one home. Let the area know when you try theirs."</p>
    </hgroup>
  </header>
  <div class="row">
    <input
      type="search"
      aria-label="Search the ideas"
      placeholder="Search"
      maxlength="500"
      value={edit @search}
    />
    <div class="segmented" role="group" aria-label="Show">
      for selection in Selection.all key selection {
        <button aria-pressed={@show == selection} on.click={@show = selection}>
          {selection_label(selection)}
        </button>
      }
    </div>
  </div>
  if @board.ideas.is_empty() {
    <p class="empty">
      if @search.is_blank() and @show is :everything {
        "There are no ideas yet. They appear here when a round closes."
      } else {
        "No ideas match."
      }
    </p>
  }
  <ul class="cards">
    for idea in @board.ideas key "{idea.round_id} {idea.host.id}" { <IdeaCard idea={idea}/> }
  </ul>
  if @board.has_more {
    <p><button on.click={@limit += page_size}>"Show older ideas"</button></p>
  }
}

view IdeaCard(idea: ListedIdea) {
  live our_stage = idea.borrowers.first_where(borrower => borrower.team.is_mine)?.stage

  // Pressing the stage that the team is at takes it back.
  fn choose(stage: Stage) {
    await Server.ideas.borrow(
      idea.round_id,
      idea.host.id,
      if @our_stage == stage { none } else { stage },
    )
  }

  <li class="card stack idea">
    <blockquote>{idea.text}</blockquote>
    <p class="muted source">
      "Seen at "<a href="/results/{idea.round_id}/{idea.host.id}">{idea.host.name}</a>
      " by {idea.visitor}, {words.month(idea.month)}"
    </p>
    if not idea.borrowers.is_empty() {
      <p class="row borrowers">
        for borrower in idea.borrowers key borrower.team.id {
          match borrower.stage {
            :trying => <span class="badge primary">"{borrower.team.name} is trying it"</span>
            :adopted => <span class="badge success">"{borrower.team.name} adopted it"</span>
          }
        }
      </p>
    }
    if idea.may_borrow {
      <footer class="row">
        <button
          class="small"
          aria-pressed={@our_stage == some(:trying)}
          on.click={await choose(:trying)}
        >
          <Icon name={icons.flask_conical}/>"Trying it"
        </button>
        <button
          class="small"
          aria-pressed={@our_stage == some(:adopted)}
          on.click={await choose(:adopted)}
        >
          <Icon name={icons.check}/>"Adopted"
        </button>
      </footer>
    }
  </li>
}
