// How marks become a score.

pub type Mark = Int where 1 <= it <= 5, "Choose a mark from 1 to 5."

pub const every_mark: List<Mark> = [1, 2, 3, 4, 5]

pub table meaning(mark: Mark) -> Str {
  1 => "Poor"
  2 => "Weak"
  3 => "Fair"
  4 => "Good"
  5 => "Model"
}

// A low mark needs a remark, and raises a fix.
pub fn is_low(mark: Mark) -> Bool { mark <= 2 }

// A score out of 100. It's counted in tenths of a point, so that the figures shown add up exactly.
pub type Score = Int where 0 <= it <= 1000

// The marks as a share of full marks, to the nearest tenth, whatever the checklist's length.
pub fn score_of(marks: [Mark]) -> Score {
  require not marks.is_empty()
  claim 2 * (result * marks.size - 200 * marks.sum(mark => Int(mark))).abs() <= marks.size

  (marks.sum(mark => Int(mark)) * 400 + marks.size) / (marks.size * 2)
}

expect score_of([5, 5, 5]) == 1000 and score_of([1]) == 200 and score_of([4, 3, 5, 4, 3]) == 760
expect score_of([4, 3, 3]) == 667 and score_of([4, 4, 3]) == 733

// Teams change their people and their habits, so strictness goes by about a year's rounds.
pub const rounds_remembered = 12

// Gives back what a strict visitor held back, or takes off what a generous one added. `strictness`
// is in tenths of a point too.
pub fn adjusted(original: Score, strictness: Int) -> Score {
  claim if 0 <= original + strictness <= 1000 { result == original + strictness }

  // A strict visitor never costs a team points, and a generous one never wins it any.
  claim if strictness >= 0 { result >= original }
  claim if strictness <= 0 { result <= original }

  (original + strictness).clamp(0, 1000)
}
