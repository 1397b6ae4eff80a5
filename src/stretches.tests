import ./review { Status }

fn finding(station_mm: Station, status: Status) -> Finding {
  Finding {
    station_mm,
    offset_mm: 0,
    crew: "cy",
    record_id: "r1",
    recorded_at: Moment.epoch(),
    ground_mm: 0,
    written_marking: :on_grade,
    staked_revision: 1,
    staked_height_mm: none,
    current_height_mm: none,
    fresh_marking: none,
    error_mm: none,
    status,
    layer: none,
    tolerance_mm: none,
    point: none,
  }
}

// Returns each stretch's ends and its count of stakes.
fn outline(stakes: [(Int, Status)], max_gap: Gap) -> List<(Int, Int, Int)> {
  to_revisit(stakes.map(((station, status)) => finding(station, status)), max_gap)
    .map(stretch => (stretch.from_mm, stretch.to_mm, stretch.stakes.size))
}

expect outline([], 20) == []
expect outline([(0, :good), (10, :off_design)], 20) == []

test "a stretch goes on at the largest gap, and ends a millimeter past it" {
  expect outline([(0, :revisit), (20, :revisit), (40, :revisit), (61, :revisit)], 20)
    == [(0, 40, 3), (61, 61, 1)]
}

test "a good stake neither ends a stretch nor bridges a gap" {
  stakes: List<(Int, Status)> = [(0, :revisit), (10, :good), (20, :revisit)]
  expect outline(stakes, 20) == [(0, 20, 2)]
  expect outline(stakes, 10) == [(0, 0, 1), (20, 20, 1)]
}

test "stakes at one station always share a stretch" {
  expect outline([(-5, :revisit), (-5, :revisit), (-4, :revisit)], 0) == [(-5, -5, 2), (-4, -4, 1)]
}
