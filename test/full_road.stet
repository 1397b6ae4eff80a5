// Puts stakes right on roads that have 200,000 records, until they have 400,000.
import exec
import json { Json }
import web
import ./driver { new_road, read, sign_up, start, verify, write }

const upload_size = 5_000

data Stake is Json { station_mm: Int, status: Text }
data Stakes is Json { stakes: List<Stake> }
data Revisits is Json { stretches: List<Stakes> }
data Receipt is Json { added: Int, repeated: Int }
data Refusal is Json { error: Text }

const pull = `"pulled"`
const right = `{"planted":{"revision":1,"ground_mm":99000,"marking":{"fill_mm":1000}}}`
const wrong = `{"planted":{"revision":1,"ground_mm":99000,"marking":{"fill_mm":1500}}}`

// Its id is as long as one may be.
fn record(id: Int, station_mm: Int, time: Str, action: Str) -> Text {
  json.object()
    .put("id", id.zero_pad(64))
    .put("station_mm", station_mm)
    .put("offset_mm", 0)
    .put("recorded_at", "2026-12-01T{time}:00Z")
    .put("action", json.decode<json.RawJson>(action))
    .finish()
}

fn body_of(records: [Text]) -> Text { `{"records":[` + records.join(",") + "]}" }

fn level_road(api: web.Client) -> Text {
  side = `{"lane_width_mm":3500,"lane_slope_percent":0,"shoulder_width_mm":0,`
    + `"shoulder_slope_percent":0,"side_slope_percent":0}`
  design = `{"tolerance_mm":10,"profile":[{"station_mm":0,"elevation_mm":100000},`
    + `{"station_mm":1000000,"elevation_mm":100000}],`
    + `"sections":[{"station_mm":0,"left":SIDE,"right":SIDE}]}`
  road = new_road(api)
  write(api, "PUT", "/roads/{road}/designs/1", design.replace("SIDE", side), 201)
  road
}

fn upload(api: web.Client, road: Str, records: [Text]) -> Receipt {
  api.post_json<Receipt>("/roads/{road}/records", body_of(records))
}

fn add_all(api: web.Client, road: Str, records: [Text]) {
  for batch in records.chunks(upload_size) {
    verify(upload(api, road, batch).added == batch.size, "every record is added")
  }
}

fn verify_no_room(api: web.Client, road: Str, records: [Text]) {
  request = web.Request { method: "POST", body: :json(body_of(records)) }
  :response(response) = api.send("/roads/{road}/records", request) else panic("there was no reply")
  verify(response.status == 409, "the upload is refused")
  verify(json.decode<Refusal>(response.body).error == "too_many_records", "the road is full")
}

fn verify_listed(api: web.Client, road: Str, standing: Int, to_revisit: Int) {
  verify(read<Stakes>(api, "/roads/{road}/stakes").stakes.size == standing, "every stake is shown")
  split = read<Revisits>(api, "/roads/{road}/revisits?max_gap_mm=0").stretches
  verify(split.size == to_revisit, "every wrong stake is listed")
}

fn correct_full_road(api: web.Client) {
  road = level_road(api)
  add_all(api, road, List.filled_by(200_000, id => record(id, id * 5, "08:00", wrong)))

  corrections = [record(200_000, 0, "10:00", pull), record(200_001, 5, "10:00", right)]
  add_all(api, road, corrections)
  verify_no_room(api, road, [
    record(500_000, 10, "10:00", pull),
    record(500_001, 11, "10:00", wrong),
  ])
  expected: List<Stake> = [
    Stake { station_mm: 5, status: "good" },
    Stake { station_mm: 10, status: "revisit" },
  ]
  shown = read<Stakes>(api, "/roads/{road}/stakes?to_mm=11").stakes
  verify(shown == expected, "just the corrections were saved")

  add_all(
    api,
    road,
    List.filled_by(199_998, at => record(200_002 + at, 10 + at * 5, "10:00", wrong)),
  )
  verify_no_room(api, road, [record(400_000, 10, "10:00", wrong)])
  verify(upload(api, road, corrections) == Receipt { added: 0, repeated: 2 }, "a repeat is taken")
  verify_listed(api, road, standing: 199_999, to_revisit: 199_998)
}

fn main() {
  server = start()
  api = sign_up()
  correct_full_road(api)
  verify(exec.stop(server, :term, 20s) is :exited(0), "the server stops cleanly")
}
