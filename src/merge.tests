import random

fn record(crew: Str, id: Str, station_mm: Int, second: Int, take action: Action) -> Record {
  place = Place { station_mm, offset_mm: 0 }
  Record { crew, id, visit: Visit { place, recorded_at: Moment.from_seconds(second), action } }
}

fn planted(ground_mm: Elevation) -> Action {
  :planted(Planting { revision: 1, ground_mm, marking: :on_grade })
}

fn grounds(records: [Record]) -> List<Int> {
  standing_stakes(records).map(stake => Int(stake.planting.ground_mm))
}

expect standing_stakes([]).is_empty()

test "the later record counts, even if it comes first" {
  (early, late) = (record("zed", "9", 0, 1, planted(10)), record("abe", "1", 0, 2, planted(20)))
  expect grounds([early, late]) == [20] and grounds([late, early]) == [20]
}

test "a pulled stake stays pulled until it's planted again" {
  pulled = record("cy", "b", 0, 2, :pulled)
  expect grounds([pulled, record("cy", "a", 0, 1, planted(10))]) == []
  expect grounds([pulled, record("cy", "c", 0, 3, planted(30))]) == [30]
}

test "a stake that's pulled and planted at the same instant is standing" {
  expect grounds([record("cy", "a", 0, 1, planted(10)), record("cy", "b", 0, 1, :pulled)]) == [10]
}

test "stakes come in order along the road" {
  expect grounds([record("cy", "a", 9, 1, planted(1)), record("cy", "b", -9, 1, planted(2))])
    == [2, 1]
}

type Few = Int where 0 <= it <= 2  // With so few, places and times often tie.

test "the order of the records makes no difference" (
  drawn: List<(Few, Few, Few, Elevation?)>,
  seed: u64,
) {
  var records = List<Record>()
  for at, (crew, station, second, ground) in drawn {
    action = if ground is some(height) { planted(height) } else { :pulled }
    records.push(record("{crew}", "{at}", station, second, action))
  }

  expected = standing_stakes(records)
  var rng = random.new(seed)
  rng.shuffle(edit records)
  expect standing_stakes(records) == expected
}
