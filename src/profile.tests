import ./samples { is_exactly, pvi }

// Up at 3% and then down at 2%, with a 200 m curve between.
fn crest() -> Profile {
  Profile { points: [pvi(0, 100_000), pvi(300_000, 109_000, 200_000), pvi(600_000, 103_000)] }
}

test "a crest has the heights that were worked out by hand" {
  (station, height_mm) = each(
    (0, 100_000),
    (100_000, 103_000),
    (200_000, 106_000),  // the curve's start
    (240_000, 107_000),
    (300_000, 107_750),  // 5% * 200 m / 8 below the PVI
    (320_000, 107_800),  // the high point
    (400_000, 107_000),  // the curve's end
    (600_000, 103_000),
  )
  expect is_exactly(crest().height_mm(station), height_mm)
}

test "a sag lies above its PVI, and may fill the whole profile" {
  sag = Profile { points: [pvi(-50_000, 2_000), pvi(0, 0, 100_000), pvi(50_000, 2_000)] }
  expect is_exactly(sag.height_mm(0), 1_000)
  expect is_exactly(sag.height_mm(each(-50_000, 50_000)), 2_000)
}

expect crest().height_mm(-1) is none
expect crest().height_mm(600_001) is none

test "a flaw names the point at fault" {
  expect find_flaw([]) == :too_few and find_flaw([pvi(0, 0)]) == :too_few
  expect find_flaw([pvi(0, 0), pvi(each(0, -1), 0)]) == :out_of_order(1)
  expect find_flaw([pvi(0, 0, 2), pvi(9, 0)]) == :curve_at_end(0)
  expect find_flaw([pvi(0, 0), pvi(9, 0, 2)]) == :curve_at_end(1)
  expect find_flaw([pvi(0, 0), pvi(10, 0, 21), pvi(99, 0)]) == :curves_overlap(1)
  expect find_flaw([pvi(0, 0), pvi(10, 0, 10), pvi(20, 0, 11), pvi(99, 0)]) == :curves_overlap(2)
  expect find_flaw([pvi(0, 0), pvi(10, 0, 10), pvi(20, 0, 10), pvi(99, 0)]) is none
}
