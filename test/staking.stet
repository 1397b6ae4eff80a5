// Fills a level road with records, for the scripts in this folder.
import json { Json }
import web
import ./driver { new_road, read, verify, write }

pub const upload_size = 5_000

pub data Stake is Json { station_mm: Int, status: Text }
pub data Stakes is Json { stakes: List<Stake> }
data Revisits is Json { stretches: List<Stakes> }
pub data Receipt is Json { added: Int, repeated: Int }

pub const pull = `"pulled"`
pub const right = `{"planted":{"revision":1,"ground_mm":99000,"marking":{"fill_mm":1000}}}`
pub const wrong = `{"planted":{"revision":1,"ground_mm":99000,"marking":{"fill_mm":1500}}}`

// Its id is as long as one may be.
pub fn record(id: Int, station_mm: Int, time: Str, action: Str) -> Text {
  json.object()
    .put("id", id.zero_pad(64))
    .put("station_mm", station_mm)
    .put("offset_mm", 0)
    .put("recorded_at", "2026-12-01T{time}:00Z")
    .put("action", json.decode<json.RawJson>(action))
    .finish()
}

pub fn body_of(records: [Text]) -> Text { `{"records":[` + records.join(",") + "]}" }

pub fn level_road(api: web.Client, layers: Str = "[]") -> Text {
  side = `{"lane_width_mm":3500,"lane_slope_percent":0,"shoulder_width_mm":0,`
    + `"shoulder_slope_percent":0,"side_slope_percent":0}`
  design = `{"tolerance_mm":10,"profile":[{"station_mm":0,"elevation_mm":100000},`
    + `{"station_mm":1000000,"elevation_mm":100000}],`
    + `"sections":[{"station_mm":0,"left":SIDE,"right":SIDE}],"layers":LAYERS}`
  body = design.replace("SIDE", side).replace("LAYERS", layers)
  road = new_road(api)
  write(api, "PUT", "/roads/{road}/designs/1", body, 201)
  road
}

pub fn upload(api: web.Client, road: Str, records: [Text]) -> Receipt {
  api.post_json<Receipt>("/roads/{road}/records", body_of(records))
}

pub fn add_all(api: web.Client, road: Str, records: [Text]) {
  for batch in records.chunks(upload_size) {
    verify(upload(api, road, batch).added == batch.size, "every record is added")
  }
}

pub fn verify_listed(api: web.Client, road: Str, standing: Int, to_revisit: Int) {
  verify(read<Stakes>(api, "/roads/{road}/stakes").stakes.size == standing, "every stake is shown")
  split = read<Revisits>(api, "/roads/{road}/revisits?max_gap_mm=0").stretches
  verify(split.size == to_revisit, "every wrong stake is listed")
}
