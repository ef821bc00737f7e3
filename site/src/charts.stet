// What the drawings of scores share.
import ../../share/scoring { Score }

// Runs up to full marks. `low` is in tenths of a point.
pub data Axis { low: Int } where low < 1000

// Starts at a multiple of 20 points that leaves room below the lowest score.
pub fn Axis.around(scores: [Score]) -> Axis {
  Axis { low: max(0, (scores.min() else 0) - 1) / 200 * 200 }
}

pub fn Axis.percent(self, score: Int) -> F64 { F64(score - @low) * 100.0 / F64(1000 - @low) }

expect Axis.around([720, 610]).low == 600 and Axis.around([1000]).low == 800
expect Axis.around([]).low == 0 and Axis { low: 600 }.percent(700) == 25.0

pub view Legend() {
  <p class="legend">
    <span><span class="dot original"></span>"Original"</span>
    <span><span class="dot adjusted"></span>"Adjusted for the visitor's strictness"</span>
  </p>
}
