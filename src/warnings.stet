// Tells a crew which of an upload's records had no effect. Those are saved all the same.
import json { Json }
import ./design { Place }
import ./merge { Record, latest_by_place }

pub type Reason = superseded | shared_place | nothing_to_pull

// The record that counts at a place.
pub data Winner { crew: Text, record_id: Text, recorded_at: Moment }

pub data Warning is Json { record_id: Text, warning: Reason, by: Winner? = none }

spec fn counting_at(place: Place, records: [Record]) -> Record? {
  records.first_where(record => record.visit.place == place and merge.is_latest(record, records))
}

// A record that's sent twice goes by its first position.
spec fn is_sent_before(a: Record, b: Record, sent: [Record]) -> Bool {
  sent.find(a) is some(a_at) and sent.find(b) is some(b_at) and a_at < b_at
}

spec fn warning_due(record: Record, sent: [Record], saved: [Record]) -> Warning? {
  winner = try counting_at(record.visit.place, saved)
  without_it = counting_at(record.visit.place, saved.filter(other => other != record))
  by = Winner { crew: winner.crew, record_id: winner.id, recorded_at: winner.visit.recorded_at }
  if sent.has(winner)
      and record.visit.action is :planted(lost)
      and winner.visit.action is :planted(kept)
      and (lost.layer != kept.layer or lost.point?.name != kept.point?.name) {
    Warning { record_id: record.id, warning: :shared_place, by }
  } else if not sent.has(winner) or is_sent_before(winner, record, sent) {
    Warning { record_id: record.id, warning: :superseded, by }
  } else if winner == record
      and record.visit.action is :pulled
      and without_it?.visit.action is none | some(:pulled) {
    Warning { record_id: record.id, warning: :nothing_to_pull }
  } else {
    none
  }
}

spec fn first_of_each(records: [Record]) -> [Record] {
  last = records.last() else return []
  earlier = records[..records.size - 1]
  if earlier.has(last) { first_of_each(earlier) } else { first_of_each(earlier) + [last] }
}

// The warnings that README.md promises, worked out slowly and plainly.
pub spec fn all_due(sent: [Record], saved: [Record]) -> [Warning] {
  first_of_each(sent).filter_map(record => warning_due(record, sent, saved))
}

// The promise that no record vanishes without a word, for the one that's sent at position `at`. It
// was sent before, or it's warned of, or a record of this upload stands for it and `counts`.
pub spec fn is_accounted_for(
  sent: [Record],
  at: Int,
  warnings: [Warning],
  counts: fn(Record) -> Bool,
) -> Bool {
  (earlier, record) = (sent[..at], sent[at])
  earlier.has(record)
    or warnings.any(warning => warning.record_id == record.id)
    or any own in sent { counts(own) and stands_for(own, record, earlier) }
}

// Whether a crew would expect `own` to count for `record`, which it sent after `earlier`. It's that
// record, or one that they sent later for the same place. If both are plantings, it's marked for
// the same layer and point, so checking it leaves no other marking unchecked.
spec fn stands_for(own: Record, record: Record, earlier: [Record]) -> Bool {
  own.visit.place == record.visit.place
    and not earlier.has(own)
    and if own.visit.action is :planted(kept) and record.visit.action is :planted(lost) {
      kept.layer == lost.layer and kept.point?.name == lost.point?.name
    }
}

// `saved` has to have every record at the places of `sent`.
pub fn for_upload(sent: [Record], saved: [Record]) -> List<Warning> {
  proved require every record in sent { saved.has(record) }
  proved require merge.have_distinct_keys(saved)
  claim result == all_due(sent, saved)
  claim every at in 0..sent.size {
    is_accounted_for(sent, at, result, own => merge.is_latest(own, saved))
  }

  latest = latest_by_place(saved)
  under_pulls = saved.filter(record => is_under_pull(record, latest))
  runners_up = latest_by_place(under_pulls)
  upload = Set.of(sent)
  var warnings = List<Warning>(), judged = Set<Record>()
  for at, record in sent {
    invariant every other: Record { judged.has(other) == sent[..at].has(other) }
    invariant warnings
      == first_of_each(sent[..at]).filter_map(done => warning_due(done, sent, saved))

    invariant every done in 0..at {
      is_accounted_for(sent, done, warnings, own => merge.is_latest(own, saved))
    }

    if judged.has(record) { continue }
    place = record.visit.place
    winner = latest.get(place) else panic("the upload has been saved")
    prove counting_at(place, saved) == winner
    prove if winner == record and record.visit.action is :pulled {
      counting_at(place, saved.filter(other => other != record)) == runners_up.get(place)
    } by {
      prove every other in saved {
        if other.visit.place == place { under_pulls.has(other) == (other != record) }
      }

      counts_if_unbeaten(runners_up.get(place), place, saved.filter(other => other != record))
    }

    if judge(record, upload, judged, winner, runners_up.get(place)) is some(warning) {
      warnings.push(warning)
    }

    judged.add(record)
  }

  warnings
}

// Whether another record counts at this one's place, and is a pull.
fn is_under_pull(record: Record, latest: Map<Place, Record>) -> Bool {
  latest.get(record.visit.place) is some(winner)
    and winner.visit.action is :pulled
    and winner != record
}

// `earlier` is the part of the upload that comes before `record`. If `winner` is a pull,
// `runner_up` is the record that would count without it.
fn judge(
  record: Record,
  upload: Set<Record>,
  earlier: Set<Record>,
  winner: Record,
  runner_up: Record?,
) -> Warning? {
  if not upload.has(winner) { return lost_to(winner, record, :superseded) }
  if mark_different_things(record, winner) { return lost_to(winner, record, :shared_place) }
  if earlier.has(winner) { return lost_to(winner, record, :superseded) }

  if record != winner or record.visit.action is not :pulled { return none }
  if runner_up?.visit.action is some(:planted(_)) { return none }
  Warning { record_id: record.id, warning: :nothing_to_pull }
}

fn lost_to(winner: Record, record: Record, reason: Reason) -> Warning {
  by = Winner { crew: winner.crew, record_id: winner.id, recorded_at: winner.visit.recorded_at }
  Warning { record_id: record.id, warning: reason, by }
}

// Whether both are plantings, and name different layers or points.
fn mark_different_things(a: Record, b: Record) -> Bool {
  a.visit.action is :planted(first)
    and b.visit.action is :planted(second)
    and (first.layer != second.layer or first.point?.name != second.point?.name)
}

proof fn counts_if_unbeaten(found: Record?, place: Place, records: [Record]) {
  require merge.have_distinct_keys(records)
  require if found is some(kept) { kept.visit.place == place and records.has(kept) }
  require every record in records {
    if record.visit.place == place { found is some(kept) and not record.supersedes(kept) }
  }

  claim counting_at(place, records) == found
}
