test "a marking goes to the nearest multiple, and a half to the larger cut or fill" {
  expect round_marking(:fill(each(565, 570, 574)), 10, 10) == :fill(570)
  expect round_marking(:cut(each(565, 574)), 10, 10) == :cut(570)
  expect round_marking(:cut(each(573, 577)), 5, 10) == :cut(575)
}

test "a marking that comes to 0 is on grade" {
  expect round_marking(each(Marking.cut(4), Marking.fill(4), Marking.on_grade), 10, 10) == :on_grade
  expect round_marking(:cut(5), 10, 10) == :cut(10)
}

test "half a step of distance goes away from zero" {
  sign = each(1, -1)
  expect round_across(sign * 3_004, 10, 10) == sign * 3_000
  expect round_across(sign * 3_005, 10, 10) == sign * 3_010
}

test "a figure is rounded by up to the tolerance, and past that it stays exact" {
  expect round_marking(:fill(each(540, 560)), 50, 10) == :fill(550)
  expect round_marking(:fill(539), 50, 10) == :fill(539)
  expect round_marking(:cut(11), 50, 10) == :cut(11)
  expect round_across(-3_010, 50, 10) == -3_000 and round_across(-3_011, 50, 10) == -3_011
  expect round_across(1, 2, 0) == 1
}

test "a figure stays exact if the round one is more than a planting takes" {
  expect round_marking(:cut(40_009_999), 10, 10) == :cut(40_010_000)
  expect round_marking(:cut(40_010_000), 3, 10) == :cut(40_010_000)

  sign = each(1, -1)
  expect round_across(sign * 2_999_999, 10, 10) == sign * 3_000_000
  expect round_across(sign * 2_999_999, 17, 10) == sign * 2_999_999
}
