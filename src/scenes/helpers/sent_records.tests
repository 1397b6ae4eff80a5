// Records as a crew sends them. Like the designs, they have types of their own.
import json { Json }

pub type Marking = cut(Int) | fill(Int) | on_grade

pub Marking is Json {
  cut as "cut_mm"
  fill as "fill_mm"
}

pub data SentPoint { name: Text, across_mm: Int }

pub fn SentPoint.new(name: Str, across_mm: Int) -> SentPoint { SentPoint { name, across_mm } }

pub data SentPlanting {
  revision: Int,
  ground_mm: Int,
  marking: Marking,
  layer: Text?,
  point: SentPoint?,
}

pub type SentAction = planted(SentPlanting) | pulled

// A record has this place and time until it's given others. A scene begins three months later.
pub data SentRecord is Json {
  id: Text,
  station_mm: Int = 20_000,
  offset_mm: Int = 0,
  recorded_at: Text = "2026-12-01T08:00:00.000Z",
  action: SentAction,
}

// The default ground and marking are right for the centerline of `drawings.level()`.
pub fn planting(
  id: Str,
  ground_mm: Int = 99_427,
  marking: Marking = :fill(573),
  revision: Int = 1,
  layer: Text? = none,
  point: SentPoint? = none,
) -> SentRecord {
  SentRecord { id, action: :planted(SentPlanting { revision, ground_mm, marking, layer, point }) }
}

pub fn pull(id: Str) -> SentRecord { SentRecord { id, action: :pulled } }

pub fn SentRecord.placed_at(self, station_mm: Int, offset_mm: Int = 0) -> SentRecord {
  SentRecord { ..self, station_mm, offset_mm }
}

// `time` is the hour and minute, such as "09:58".
pub fn SentRecord.made_at(self, time: Str) -> SentRecord {
  SentRecord { ..self, recorded_at: "2026-12-01T{time}:00.000Z" }
}

pub fn upload_body(records: [SentRecord]) -> Text { `{"records":` + json.encode(records) + "}" }
