// Turns what's to be written afresh on a stake into round figures, once the stake has been judged.
import ./design { Tolerance }
import ./marking { Depth, Marking }
import ./review { Finding }
import ./units { Across }

// A round figure is a multiple of this many millimeters.
pub type Step = Int where 1 <= it <= 100

// A figure stays exact if the round one would be out of tolerance, or more than a planting takes.
// Otherwise a crew that wrote it would be sent back to write it again, or have its upload refused.
pub fn round_fresh(edit finding: Finding, step: Step) {
  tolerance = finding.tolerance_mm else return
  finding.fresh_marking = finding.fresh_marking.map(exact => round_marking(exact, step, tolerance))
  if edit finding.point is some(point) {
    point.fresh_across_mm = point.fresh_across_mm.map(exact => round_across(exact, step, tolerance))
  }
}

fn round_marking(exact: Marking, step: Step, tolerance: Tolerance) -> Marking {
  (:cut(exact_depth) | :fill(exact_depth)) = exact else return :on_grade
  depth = Depth.of(round_within(exact_depth, step, tolerance)) else return exact
  if depth == 0 { :on_grade } else if exact is :cut(_) { :cut(depth) } else { :fill(depth) }
}

fn round_across(exact: Across, step: Step, tolerance: Tolerance) -> Across {
  Across.of(round_within(exact, step, tolerance)) else exact
}

fn round_within(exact: Int, step: Step, tolerance: Tolerance) -> Int {
  nearest = exact.sign() * (exact.abs() + step / 2).round_down(step)
  if (nearest - exact).abs() <= tolerance { nearest } else { exact }
}
