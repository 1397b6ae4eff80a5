// The server's replies, as a caller reads them.
import json { Json }
import server/scenarios { Reply }
import ./sent_records { Marking, SentPoint, SentRecord, planting }

pub fn expect_bad_field(reply: Reply, field: Str) {
  expect reply.status() == 400 and reply.text_at("field") == field
}

pub data ShownPoint {
  name: Text,
  written_across_mm: Int,
  fresh_across_mm: Int?,
  across_error_mm: Int?,
}

pub ShownPoint is Json { writes_null = true }

pub data ShownStake {
  station_mm: Int,
  offset_mm: Int,
  crew: Text,
  record_id: Text,
  recorded_at: Text,
  ground_mm: Int,
  written_marking: Marking,
  staked_revision: Int,
  staked_height_mm: Int?,
  current_height_mm: Int?,
  fresh_marking: Marking?,
  error_mm: Int?,
  status: Text,
  layer: Text?,
  tolerance_mm: Int?,
  point: ShownPoint?,
}

pub ShownStake is Json { writes_null = true }

pub data ShownStretch is Json { from_mm: Int, to_mm: Int, stakes: List<ShownStake> }

pub fn ShownStake.heights(self) -> (Int?, Int?) { (@staked_height_mm, @current_height_mm) }
pub fn ShownStake.errors(self) -> (Int?, Int?) { (@error_mm, @point?.across_error_mm) }

// The planting that writes a stake's fresh marking and distance on it, in a later visit.
pub fn ShownStake.marked_afresh(self, revision: Int) -> SentRecord {
  marking = @fresh_marking else panic("it's on the design")
  point = @point.map(shown => {
    SentPoint(shown.name, shown.fresh_across_mm else panic("it's on the design"))
  })

  planting("{@record_id} again", @ground_mm, marking, revision, @layer, point)
    .placed_at(@station_mm, @offset_mm)
    .made_at("08:30")
}

pub fn stakes_in(reply: Reply) -> List<ShownStake> {
  json.decode<List<ShownStake>>(reply.json_at("stakes"))
}

// Each stake's record and status.
pub fn verdicts(reply: Reply) -> List<(Text, Text)> {
  stakes_in(reply).map(stake => (stake.record_id, stake.status))
}

pub data ShownWinner { crew: Text, record_id: Text, recorded_at: Text }
pub data ShownWarning is Json { record_id: Text, warning: Text, by: ShownWinner? = none }

pub fn superseded(record_id: Str, crew: Str, winner: SentRecord) -> ShownWarning {
  by = ShownWinner { crew, record_id: winner.id, recorded_at: winner.recorded_at }
  ShownWarning { record_id, warning: "superseded", by }
}

pub fn shared_place(record_id: Str, crew: Str, winner: SentRecord) -> ShownWarning {
  ShownWarning { ..superseded(record_id, crew, winner), warning: "shared_place" }
}

pub fn nothing_to_pull(record_id: Str) -> ShownWarning {
  ShownWarning { record_id, warning: "nothing_to_pull" }
}

pub fn expect_warnings(reply: Reply, warnings: List<ShownWarning>) {
  expect reply.status() == 200 and reply.json_at("warnings") == json.encode(warnings)
}
