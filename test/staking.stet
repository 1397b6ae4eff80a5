// The designs and records that the scripts in this folder send, and the replies that they read.
import json { Json }
import web
import ./driver { new_road, read, verify, write }

pub data Pvi { station_mm: Int, elevation_mm: Int, curve_length_mm: Int? = none }

pub data Side {
  lane_width_mm: Int = 3_500,
  lane_slope_percent: F64 = -2.0,
  shoulder_width_mm: Int = 1_500,
  shoulder_slope_percent: F64 = -4.0,
  side_slope_percent: F64 = -25.0,
}

pub data Section { station_mm: Int = 0, left: Side = Side {}, right: Side = Side {} }
pub data Layer { name: Text, depth_mm: Int = 450, tolerance_mm: Int = 30 }

// By default it's level at 100,000 for 1 km, and its JSON has no `layers`.
pub data Design is Json {
  tolerance_mm: Int = 10,
  profile: List<Pvi> = [
    Pvi { station_mm: 0, elevation_mm: 100_000 },
    Pvi { station_mm: 1_000_000, elevation_mm: 100_000 },
  ],
  sections: List<Section> = [Section {}],
  layers: List<Layer>? = none,
}

// Fails unless the server answers with `status`.
pub fn publish(api: web.Client, road: Str, revision: Int, design: Design, status: u16 = 201) {
  write(api, "PUT", "/roads/{road}/designs/{revision}", json.encode(design), status)
}

// Starts a road that has `design` as its first revision.
pub fn designed_road(api: web.Client, design: Design = Design {}) -> Text {
  road = new_road(api)
  publish(api, road, 1, design)
  road
}

pub type Marking = cut(Int) | fill(Int)

pub Marking is Json {
  cut as "cut_mm"
  fill as "fill_mm"
}

pub data Point { name: Text, across_mm: Int }

pub data Planting {
  revision: Int = 1,
  ground_mm: Int = 99_000,
  marking: Marking,
  layer: Text? = none,
  point: Point? = none,
}

pub type Action = planted(Planting) | pulled

// These are for the centerline of the default design.
pub const right = Action.planted(Planting { marking: :fill(1_000) })
pub const wrong = Action.planted(Planting { marking: :fill(1_500) })

pub data Record is Json {
  id: Text,
  station_mm: Int,
  offset_mm: Int = 0,
  recorded_at: Text = "2026-12-01T08:00:00Z",
  action: Action,
}

// A record on the centerline, whose id is as long as one may be.
pub fn record(id: Int, station_mm: Int, time: Str, action: Action) -> Record {
  Record { id: id.zero_pad(64), station_mm, recorded_at: "2026-12-01T{time}:00Z", action }
}

pub const upload_size = 5_000

pub data Receipt is Json { added: Int, repeated: Int }
data Refusal is Json { error: Text }

fn body_of(records: [Record]) -> Text { `{"records":` + json.encode(records) + "}" }

pub fn upload(api: web.Client, road: Str, records: [Record]) -> Receipt {
  api.post_json<Receipt>("/roads/{road}/records", body_of(records))
}

pub fn add_all(api: web.Client, road: Str, records: [Record], batch_size: Int = upload_size) {
  for batch in records.chunks(batch_size) {
    verify(upload(api, road, batch).added == batch.size, "every record is added")
  }
}

pub fn verify_repeat(api: web.Client, road: Str, records: [Record]) {
  verify(
    upload(api, road, records) == Receipt { added: 0, repeated: records.size },
    "a repeat is taken",
  )
}

pub fn verify_no_room(api: web.Client, road: Str, records: [Record]) {
  request = web.Request { method: "POST", body: :json(body_of(records)) }
  :response(response) = api.send("/roads/{road}/records", request) else panic("there was no reply")
  verify(response.status == 409, "the upload is refused")
  verify(json.decode<Refusal>(response.body).error == "too_many_records", "the road is full")
}

pub data ShownPoint { fresh_across_mm: Int? }

// The fields of a stake that some script looks at.
pub data Stake {
  station_mm: Int,
  ground_mm: Int,
  fresh_marking: Marking?,
  error_mm: Int?,
  status: Text,
  layer: Text?,
  tolerance_mm: Int?,
  point: ShownPoint?,
}

// The list of stakes and a stretch both have this shape.
pub data Stakes is Json { stakes: List<Stake> }
pub data Revisits is Json { stretches: List<Stakes>, off_design: List<Stake> }

// Each stake to revisit has to be at a station of its own.
pub fn verify_listed(api: web.Client, road: Str, standing: Int, to_revisit: Int) {
  verify(read<Stakes>(api, "/roads/{road}/stakes").stakes.size == standing, "every stake is shown")
  split = read<Revisits>(api, "/roads/{road}/revisits?max_gap_mm=0").stretches
  verify(split.size == to_revisit, "every wrong stake is listed")
}
