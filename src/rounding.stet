// Turns what's to be written afresh on a stake into round figures, once the stake has been judged.
import ./design { Design, Tolerance }
import ./marking { Depth, Marking }
import ./merge { Stake }
import ./review { Finding }
import ./units { Across }

// A round figure is a multiple of this many millimeters.
pub type Step = Int where 1 <= it <= 100

// Of two that are as near, it's the one further from zero.
spec fn nearest_multiple(exact: Int, step: Step) -> Int {
  below = exact - exact.floor_mod(step)
  above = below + step
  if exact - below == above - exact {
    if exact > 0 { above } else { below }
  } else {
    if exact - below < above - exact { below } else { above }
  }
}

spec fn figure_for(exact: Int, step: Step, tolerance: Int, limit: Int) -> Int {
  round = nearest_multiple(exact, step)
  if -tolerance <= round - exact <= tolerance and -limit <= round <= limit { round } else { exact }
}

spec fn is_round_marking(shown: Marking, exact: Marking, step: Step, tolerance: Int) -> Bool {
  shown.leads_to(0) == figure_for(exact.leads_to(0), step, tolerance, 40_010_000)
    and (shown is :on_grade) == (shown.leads_to(0) == 0)
}

spec fn is_round_across(shown: Int, exact: Int, step: Step, tolerance: Int) -> Bool {
  shown == figure_for(exact, step, tolerance, 3_000_000)
}

// Whether the two differ at most in the size of their fresh figures.
spec fn is_otherwise_same(shown: Finding, exact: Finding) -> Bool {
  shown == Finding { ..exact, fresh_marking: shown.fresh_marking, point: shown.point }
    and (shown.fresh_marking is none) == (exact.fresh_marking is none)
    and shown.point?.name == exact.point?.name
    and shown.point?.written_across_mm == exact.point?.written_across_mm
    and shown.point?.across_error_mm == exact.point?.across_error_mm
    and (shown.point?.fresh_across_mm is none) == (exact.point?.fresh_across_mm is none)
}

pub spec fn is_rounded(shown: Finding, exact: Finding, step: Step) -> Bool {
  tolerance = exact.tolerance_mm else return shown == exact
  is_otherwise_same(shown, exact)
    and (if shown.fresh_marking is some(round) and exact.fresh_marking is some(fresh) {
      is_round_marking(round, fresh, step, tolerance)
    })
    and if shown.point?.fresh_across_mm is some(round)
        and exact.point?.fresh_across_mm is some(fresh) {
          is_round_across(round, fresh, step, tolerance)
        }
}

// A figure stays exact if the round one would be out of tolerance, or more than a planting takes.
// Otherwise a crew that wrote it would be sent back to write it again, or have its upload refused.
pub fn round_fresh(edit finding: Finding, step: Step) {
  claim never panics
  claim is_rounded(finding, old finding, step)

  tolerance = finding.tolerance_mm else return
  finding.fresh_marking = finding.fresh_marking.map(exact => round_marking(exact, step, tolerance))
  if edit finding.point is some(point) {
    point.fresh_across_mm = point.fresh_across_mm.map(exact => round_across(exact, step, tolerance))
  }
}

fn round_marking(exact: Marking, step: Step, tolerance: Tolerance) -> Marking {
  claim is_round_marking(result, exact, step, tolerance)

  (:cut(exact_depth) | :fill(exact_depth)) = exact else return :on_grade
  depth = Depth.of(round_within(exact_depth, step, tolerance)) else return exact
  if depth == 0 { :on_grade } else if exact is :cut(_) { :cut(depth) } else { :fill(depth) }
}

fn round_across(exact: Across, step: Step, tolerance: Tolerance) -> Across {
  claim is_round_across(result, exact, step, tolerance)

  Across.of(round_within(exact, step, tolerance)) else exact
}

fn round_within(exact: Int, step: Step, tolerance: Tolerance) -> Int {
  nearest = exact.sign() * (exact.abs() + step / 2).round_down(step)
  if (nearest - exact).abs() <= tolerance { nearest } else { exact }
}

// A crew that writes the fresh figures isn't sent back to that stake while the design stands. This
// covers the exact figures too, since those are the round ones for a step of 1.
pub proof fn round_figures_are_good(
  before: Stake,
  after: Stake,
  current: Design,
  shown: Finding,
  step: Step,
) {
  require after.place == before.place and after.planting.ground_mm == before.planting.ground_mm
  require after.planting.layer == before.planting.layer
  require after.planting.point?.name == before.planting.point?.name

  claim if is_rounded(shown, review.assess(before, shown.staked_height_mm, current), step)
      and shown.fresh_marking == after.planting.marking
      and shown.point?.fresh_across_mm == after.planting.point?.across_mm {
    review.assess(after, none, current).status == :good
  }
}

// So a caller who leaves `round_mm` out is shown the stake as it was judged.
pub proof fn a_step_of_one_changes_nothing(stake: Stake, current: Design, shown: Finding) {
  claim if is_rounded(shown, review.assess(stake, shown.staked_height_mm, current), 1) {
    shown == review.assess(stake, shown.staked_height_mm, current)
  }
}
