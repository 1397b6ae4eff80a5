import ./merge { Planting }
import ./samples { level_design }

// The ground is at 1,350, so under a level design at 1,000 the right marking is a cut of 350.
fn stake_marked(marking: Marking, station_mm: Station = 0) -> Stake {
  Stake {
    place: Place { station_mm, offset_mm: 0 },
    crew: "cy",
    record_id: "r1",
    recorded_at: Moment.epoch(),
    planting: Planting { revision: 1, ground_mm: 1_350, marking },
  }
}

test "a stake is good at the tolerance, and wrong a millimeter past it" {
  stake = stake_marked(:cut(350))
  expect assess(stake, 1_000, level_design(each(990, 1_000, 1_010))).status == :good
  expect assess(stake, 1_000, level_design(each(989, 1_011))).status == :revisit
}

test "a miswritten stake is wrong though the design hasn't changed" {
  finding = assess(stake_marked(:fill(350)), 1_000, level_design(1_000))
  expect finding.status == :revisit
    and finding.fresh_marking == :cut(350)
    and finding.error_mm == 700
}

test "a miswritten stake is good if the design has moved to match it" {
  expect assess(stake_marked(:cut(530)), 1_000, level_design(820)).status == :good
}

test "a stake beyond the design has no fresh marking" {
  finding = assess(stake_marked(:cut(350), station_mm: 1_000_001), 1_000, level_design(1_000))
  expect finding.status == :off_design and finding.fresh_marking is none
}
