// The factory's calendar.
import time { Date, YearMonth }

// Japan is nine hours ahead of UTC all year round.
pub fn today(now: Moment) -> Date { time.date(now + 9h) }

// The months that a new round may be for, oldest first. The past year is there so that paper
// records can be entered. Going no further than next month keeps a slip from blocking later rounds.
pub fn months_to_open(now: Moment, latest: YearMonth?) -> List<YearMonth> {
  this_month = today(now).year_month()
  recent = [-12, 1].filter_map(offset => this_month.plus_months(offset))
  [first, last] = recent else return []
  first.through(last).filter(month => latest is not some(taken) or taken < month)
}
