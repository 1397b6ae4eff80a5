// Runs the built server at its limits: the largest design, a road that's full of records, and a
// revision that makes every stake wrong. It kills the server on the way, to show that all was
// saved.
import web
import ./driver { kill_and_restart, read, sign_up, start, stop, verify, write }
import ./staking {
  Design, Planting, Pvi, Record, Revisits, Section, Side, add_all, designed_road, publish, record,
  upload_size, verify_listed, verify_no_room, verify_repeat,
}

const list_size = 5_000  // points and sections
const stake_count = 200_000

// A level road with a point and a section every 100 m. Its surface is 70 mm lower at 3.5 m out.
fn design(elevation_mm: Int, size: Int) -> Design {
  side = Side { side_slope_percent: -33.333 }
  Design {
    profile: List.filled_by(size, at => {
      curve_length_mm = if at == 0 or at == size - 1 { 0 } else { 100_000 }
      Pvi { station_mm: at * 100_000, elevation_mm, curve_length_mm }
    }),
    sections: List.filled_by(size, at => Section {
      station_mm: at * 100_000,
      left: side,
      right: side,
    }),
  }
}

// Stakes are 2 m apart, and marked rightly for a design at 100,000.
fn nth_stake(number: Int) -> Record {
  planting = Planting { ground_mm: 100_280, marking: :cut(350) }
  Record { ..record(number, number * 2_000, "08:00", :planted(planting)), offset_mm: 3_500 }
}

fn fill_road(api: web.Client, road: Str) {
  records = List.filled_by(stake_count, number => nth_stake(number))
  add_all(api, road, records)

  // At 200,000 records a road takes a repeat, but no new place. full_road.stet tries its old ones.
  verify_repeat(api, road, records[..upload_size])
  verify_no_room(api, road, [nth_stake(stake_count)])
  verify(read<Revisits>(api, "/roads/{road}/revisits").stretches.is_empty(), "every stake is good")
}

fn verify_all_wrong(api: web.Client, road: Str) {
  joined = read<Revisits>(api, "/roads/{road}/revisits").stretches
  verify(joined.size == 1 and joined[0].stakes.size == stake_count, "every stake is listed")
  verify(
    joined[0].stakes.all(stake => stake.ground_mm == 100_280 and stake.error_mm == -11),
    "only the error has changed",
  )
  verify_listed(api, road, standing: stake_count, to_revisit: stake_count)
}

fn reach_quotas(api: web.Client, road: Str) {
  for revision in 3..=1_000 { publish(api, road, revision, design(0, 2)) }
  publish(api, road, 1_001, design(0, 2), status: 409)

  for _ in 2..=1_000 { write(api, "POST", "/roads", `{"name":"B"}`, 201) }
  write(api, "POST", "/roads", `{"name":"B"}`, 409)
}

fn main() {
  var server = start()
  api = sign_up()
  road = designed_road(api, design(100_000, list_size))

  fill_road(api, road)
  publish(api, road, 2, design(100_011, list_size))
  server = kill_and_restart(server)

  verify_all_wrong(api, road)
  reach_quotas(api, road)
  stop(server)
}
