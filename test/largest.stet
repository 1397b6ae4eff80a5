// Runs the built server at its limits: the largest design, a road that's full of records, and a
// revision that makes every stake wrong. It kills the server on the way, to show that all was
// saved.
import json { Json }
import web
import ./driver { kill_and_restart, stop, new_road, read, sign_up, start, stop, verify, write }

const list_size = 5_000  // points, sections, and records in an upload
const uploads = 40
const stake_count = list_size * uploads

data Stake is Json { ground_mm: Int, error_mm: Int }
data Stakes is Json { stakes: List<Stake> }
data Revisits is Json { stretches: List<Stakes> }

// A level road with a point and a section every 100 m. Its surface is 70 mm lower at 3.5 m out.
fn design(elevation: Int, size: Int) -> Text {
  side = `{"lane_width_mm":3500,"lane_slope_percent":-2,"shoulder_width_mm":1500,`
    + `"shoulder_slope_percent":-4,"side_slope_percent":-33.333}`
  points = List.filled_by(size, at => {
    curve = if at == 0 or at == size - 1 { 0 } else { 100_000 }
    json.object()
      .put("station_mm", at * 100_000)
      .put("elevation_mm", elevation)
      .put("curve_length_mm", curve)
      .finish()
  })

  sections = List.filled_by(
    size,
    at => `{"station_mm":` + "{at * 100_000}" + `,"left":` + side + `,"right":` + side + "}",
  )
  `{"tolerance_mm":10,"profile":[` + points.join(",") + `],"sections":[` + sections.join(",") + "]}"
}

// Stakes 2 m apart with the longest ids, marked rightly for a design at 100,000.
fn records(first: Int, count: Int) -> Text {
  entries = List.filled_by(count, at => {
    `{"id":"`
      + (first + at).zero_pad(64)
      + `","station_mm":`
      + "{(first + at) * 2_000}"
      + `,"offset_mm":3500,"recorded_at":"2020-01-01T00:00:00Z",`
      + `"action":{"planted":{"revision":1,"ground_mm":100280,"marking":{"cut_mm":350}}}}`
  })

  `{"records":[` + entries.join(",") + "]}"
}

fn fill_road(api: web.Client, road: Str) {
  write(api, "PUT", "/roads/{road}/designs/1", design(100_000, list_size), 201)
  for batch in 0..uploads {
    write(api, "POST", "/roads/{road}/records", records(batch * list_size, list_size), 200)
  }

  // At 200,000 records a road takes a repeat, but no new place. full_road.stet tries its old ones.
  write(api, "POST", "/roads/{road}/records", records(0, list_size), 200)
  write(api, "POST", "/roads/{road}/records", records(stake_count, 1), 409)
  verify(read<Revisits>(api, "/roads/{road}/revisits").stretches.is_empty(), "every stake is good")
}

fn verify_all_wrong(api: web.Client, road: Str) {
  joined = read<Revisits>(api, "/roads/{road}/revisits").stretches
  verify(joined.size == 1 and joined[0].stakes.size == stake_count, "every stake is listed")
  expected = Stake { ground_mm: 100_280, error_mm: -11 }
  verify(joined[0].stakes.all(stake => stake == expected), "only the error has changed")

  split = read<Revisits>(api, "/roads/{road}/revisits?max_gap_mm=0").stretches
  verify(split.size == stake_count, "each stake can be a stretch")
  verify(read<Stakes>(api, "/roads/{road}/stakes").stakes.size == stake_count, "all are shown")
}

fn reach_quotas(api: web.Client, road: Str) {
  for revision in 3..=1_000 {
    write(api, "PUT", "/roads/{road}/designs/{revision}", design(0, 2), 201)
  }

  write(api, "PUT", "/roads/{road}/designs/1001", design(0, 2), 409)
  for _ in 2..=1_000 { write(api, "POST", "/roads", `{"name":"B"}`, 201) }
  write(api, "POST", "/roads", `{"name":"B"}`, 409)
}

fn main() {
  var server = start()
  api = sign_up()
  road = new_road(api)

  fill_road(api, road)
  write(api, "PUT", "/roads/{road}/designs/2", design(100_011, list_size), 201)
  server = kill_and_restart(server)

  verify_all_wrong(api, road)
  reach_quotas(api, road)
  stop(server)
}
