// Tells a crew which of an upload's records had no effect. Those are saved all the same.
import json { Json }
import ./design { Place }
import ./merge { Record, latest_by_place }

pub type Reason = superseded | nothing_to_pull

// The record that counts at a place.
pub data Winner { crew: Text, record_id: Text, recorded_at: Moment }

pub data Warning is Json { record_id: Text, warning: Reason, by: Winner? = none }

// `saved` has to have every record at the places of `sent`, including those that were sent.
pub fn for_upload(sent: [Record], saved: [Record]) -> List<Warning> {
  latest = latest_by_place(saved)
  runners_up = latest_by_place(saved.filter(record => is_under_pull(record, latest)))
  upload = Set.of(sent)  // This keeps each record's first position.
  upload.filter_map(record => {
    winner = latest.get(record.visit.place) else panic("the upload has been saved")
    judge(record, upload, winner, runners_up.get(record.visit.place))
  })
}

// Whether another record counts at this one's place, and is a pull.
fn is_under_pull(record: Record, latest: Map<Place, Record>) -> Bool {
  latest.get(record.visit.place) is some(winner)
    and winner.visit.action is :pulled
    and winner != record
}

// If `winner` is a pull, `runner_up` is the record that would count without it.
fn judge(record: Record, upload: Set<Record>, winner: Record, runner_up: Record?) -> Warning? {
  if not upload.has(winner) {
    by = Winner { crew: winner.crew, record_id: winner.id, recorded_at: winner.visit.recorded_at }
    return Warning { record_id: record.id, warning: :superseded, by }
  }

  if record != winner or record.visit.action is not :pulled { return none }
  if runner_up?.visit.action is some(:planted(_)) { return none }
  Warning { record_id: record.id, warning: :nothing_to_pull }
}
