expect Marking.between(100_350, 100_000) == :cut(350)
expect Marking.between(-120, 0) == :fill(120)
expect Marking.between(7, 7) == :on_grade

test "a cut written as a fill is wrong by twice its depth" {
  expect Marking.cut(350).error_mm(100_350, 100_000) == 0
  expect Marking.fill(350).error_mm(100_350, 100_000) == 700
  expect Marking.on_grade.error_mm(99_990, 100_000) == -10
}

test "a marking's JSON names its direction" {
  expect json.encode(Marking.cut(350)) == `{"cut_mm":350}`
  expect json.encode(Marking.fill(120)) == `{"fill_mm":120}`
  expect json.encode(Marking.on_grade) == `"on_grade"`
  expect json.try_decode<Marking>(each(`{"cut_mm":-1}`, `{"cut_mm":1,"fill_mm":1}`, "5")) is none
}
