import ./samples { is_exactly }

fn side(lane_width_mm: Width, lane_slope_percent: Slope) -> Side {
  Side {
    lane_width_mm,
    lane_slope_percent,
    shoulder_width_mm: 2_000,
    shoulder_slope_percent: -4,
    side_slope_percent: -25,
  }
}

// Over 100 m, the right lane widens from 3.5 m to 4.5 m and is banked from -2% to 4%.
fn bend() -> Sections {
  Sections {
    list: [
      Section { station_mm: 0, left: side(3_000, -2), right: side(3_500, -2) },
      Section { station_mm: 100_000, left: side(3_000, -2), right: side(4_500, 4) },
    ],
  }
}

test "the surface crosses the lane, the shoulder and the side slope" {
  (offset, rise_mm) = each(
    (0, 0),
    (1_000, -20),
    (3_500, -70),
    (5_500, -150),
    (7_500, -650),
    (-3_500, -80),  // The left lane is narrower.
    (-7_000, -640),
  )
  expect is_exactly(bend().rise_mm(each(0, -50_000), offset), rise_mm)
}

test "widths and slopes change evenly between sections" {
  expect is_exactly(bend().rise_mm(50_000, 4_000), 40)
  expect is_exactly(bend().rise_mm(50_000, 6_000), -40)
  expect is_exactly(bend().rise_mm(each(100_000, 900_000), 4_500), 180)
}

test "a point follows its strip's outer edge, whatever the stake's offset" {
  (point, offset_mm, rise_mm) = each(
    (PointName.centerline, 0, 0),
    (PointName.left_lane_edge, -3_000, -60),
    (PointName.left_shoulder_edge, -5_000, -140),
    (PointName.right_lane_edge, 4_000, 40),
    (PointName.right_shoulder_edge, 6_000, -40),
  )
  expect is_exactly(bend().offset_mm(50_000, point), offset_mm)
  expect is_exactly(bend().rise_mm(50_000, each(-8_000, 0, 8_000), point), rise_mm)
}

test "sections have to be in order" {
  [first, second] = bend().list else panic("the bend has two")
  expect find_out_of_order([first, second]) is none
  expect find_out_of_order([second, first]) == 1
  expect find_out_of_order([first, second, second]) == 2
}
