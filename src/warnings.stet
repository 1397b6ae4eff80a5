// Tells a crew which of an upload's records had no effect. Those are saved all the same.
import json { Json }
import ./design { Place }
import ./merge { Record, latest_by_place }

pub type Reason = superseded | shared_place | nothing_to_pull

// The record that counts at a place.
pub data Winner { crew: Text, record_id: Text, recorded_at: Moment }

pub data Warning is Json { record_id: Text, warning: Reason, by: Winner? = none }

// Returns the warnings in the order sent. `saved` has to have every record at the places of `sent`.
pub fn for_upload(sent: [Record], saved: [Record]) -> List<Warning> {
  proved require every record in sent { saved.has(record) }
  proved require merge.have_distinct_keys(saved)
  claim result == all_due(sent, saved)
  claim every at in 0..sent.size {
    is_accounted_for(sent, at, result, own => merge.is_latest(own, saved))
  }

  ranking = Ranking.of(saved)
  positions = first_positions(sent)
  var warnings = List<Warning>()
  for at, record in sent {
    invariant warnings
      == first_of_each(sent[..at]).filter_map(done => warning_due(done, sent, saved))
    invariant every done in 0..at {
      is_accounted_for(sent, done, warnings, own => merge.is_latest(own, saved))
    }

    if positions.get(record) != at { continue }  // It was judged where it first came.
    if judge(record, ranking, positions) is some(warning) { warnings.push(warning) }
  }

  warnings
}

// `positions` has each record of the upload, and where it first comes.
fn judge(record: Record, ranking: Ranking, positions: Map<Record, Int>) -> Warning? {
  place = record.visit.place
  winner = ranking.winners.get(place) else panic("the upload has been saved")
  if winner == record {
    if record.visit.action is not :pulled or ranking.has_planting_under_pull(place) { return none }
    return Warning { record_id: record.id, warning: :nothing_to_pull }
  }

  // The order of these matters. Only a winner from this upload can share the place, and then that's
  // what the crew is told, whichever of the two came first.
  winner_at = positions.get(winner) else return lost_to(winner, record, :superseded)
  if mark_different_things(record, winner) { return lost_to(winner, record, :shared_place) }

  // Losing to a record further on is just what a crew expects.
  is_out_of_order = positions.get(record) is some(at) and winner_at < at
  if is_out_of_order { lost_to(winner, record, :superseded) } else { none }
}

fn lost_to(winner: Record, record: Record, reason: Reason) -> Warning {
  by = Winner { crew: winner.crew, record_id: winner.id, recorded_at: winner.visit.recorded_at }
  Warning { record_id: record.id, warning: reason, by }
}

// Whether both are plantings, and name different layers or points.
fn mark_different_things(a: Record, b: Record) -> Bool {
  a.visit.action is :planted(first)
    and b.visit.action is :planted(second)
    and (first.layer != second.layer or first.point?.name != second.point?.name)
}

fn first_positions(sent: [Record]) -> Map<Record, Int> {
  claim every record: Record { result.get(record) == sent.find(record) }

  var positions = Map<Record, Int>()
  for at, record in sent { _ = positions.get_or_insert(record, at) }

  positions
}

// The record that counts at each place. Where that's a pull, `runners_up` has the one that would
// count without it, which shows whether there was a stake to pull.
data Ranking { winners: Map<Place, Record>, runners_up: Map<Place, Record> }

fn Ranking.of(saved: [Record]) -> Ranking {
  proved require merge.have_distinct_keys(saved)
  claim every record in saved { result.is_right_for(record, saved) }

  // Taking the winning pulls away and merging again finds all of the runners-up in one pass. A
  // search for each pull would be far slower, since its place may have 400,000 records. No other
  // place needs a runner-up, so its records are left out, and aren't copied.
  winners = latest_by_place(saved)
  under_pulls = saved.filter(record => is_under_pull(record, winners))
  runners_up = latest_by_place(under_pulls)

  prove every record in saved { Ranking { winners, runners_up }.is_right_for(record, saved) } by {
    place = record.visit.place
    counts_if_unbeaten(winners.get(place), place, saved)
    if winners.get(place) == record and record.visit.action is :pulled {
      counts_if_unbeaten(runners_up.get(place), place, saved.filter(other => other != record))
    }
  }

  Ranking { winners, runners_up }
}

// Whether another record counts at this one's place, and is a pull.
fn is_under_pull(record: Record, winners: Map<Place, Record>) -> Bool {
  winners.get(record.visit.place) is some(winner)
    and winner.visit.action is :pulled
    and winner != record
}

fn Ranking.has_planting_under_pull(self, place: Place) -> Bool {
  @runners_up.get(place)?.visit.action is some(:planted(_))
}

// The rest of this file is for the claims, and never runs. It works the warnings out apart from the
// code above, so that one slip can't change both.

spec fn counting_at(place: Place, records: [Record]) -> Record? {
  records.first_where(record => record.visit.place == place and merge.is_latest(record, records))
}

// A record that's sent twice goes by its first position.
spec fn is_sent_before(a: Record, b: Record, sent: [Record]) -> Bool {
  sent.find(a) is some(a_at) and sent.find(b) is some(b_at) and a_at < b_at
}

spec fn warning_due(record: Record, sent: [Record], saved: [Record]) -> Warning? {
  winner = try counting_at(record.visit.place, saved)
  without_it = counting_at(record.visit.place, saved.filter(other => other != record))
  by = Winner { crew: winner.crew, record_id: winner.id, recorded_at: winner.visit.recorded_at }
  if sent.has(winner)
      and record.visit.action is :planted(lost)
      and winner.visit.action is :planted(kept)
      and (lost.layer != kept.layer or lost.point?.name != kept.point?.name) {
    Warning { record_id: record.id, warning: :shared_place, by }
  } else if not sent.has(winner) or is_sent_before(winner, record, sent) {
    Warning { record_id: record.id, warning: :superseded, by }
  } else if winner == record
      and record.visit.action is :pulled
      and without_it?.visit.action is none | some(:pulled) {
    Warning { record_id: record.id, warning: :nothing_to_pull }
  } else {
    none
  }
}

spec fn first_of_each(records: [Record]) -> [Record] {
  last = records.last() else return []
  earlier = records[..records.size - 1]
  if earlier.has(last) { first_of_each(earlier) } else { first_of_each(earlier) + [last] }
}

// The warnings that README.md promises, worked out slowly and plainly.
pub spec fn all_due(sent: [Record], saved: [Record]) -> [Warning] {
  first_of_each(sent).filter_map(record => warning_due(record, sent, saved))
}

// The promise that no record vanishes without a word, for the one that's sent at position `at`. It
// was sent before, or it's warned of, or a record of this upload stands for it and `counts`.
pub spec fn is_accounted_for(
  sent: [Record],
  at: Int,
  warnings: [Warning],
  counts: fn(Record) -> Bool,
) -> Bool {
  (earlier, record) = (sent[..at], sent[at])
  earlier.has(record)
    or warnings.any(warning => warning.record_id == record.id)
    or any own in sent { counts(own) and stands_for(own, record, earlier) }
}

// Whether a crew would expect `own` to count for `record`, which it sent after `earlier`. It's that
// record, or one that they sent later for the same place. If both are plantings, it's marked for
// the same layer and point, so checking it leaves no other marking unchecked.
spec fn stands_for(own: Record, record: Record, earlier: [Record]) -> Bool {
  own.visit.place == record.visit.place
    and not earlier.has(own)
    and if own.visit.action is :planted(kept) and record.visit.action is :planted(lost) {
      kept.layer == lost.layer and kept.point?.name == lost.point?.name
    }
}

// Whether the ranking has the winner at this record's place, and its runner-up if it's a winning
// pull.
spec fn Ranking.is_right_for(self, record: Record, saved: [Record]) -> Bool {
  place = record.visit.place
  @winners.get(place) is some(winner)
    and counting_at(place, saved) == winner
    and merge.is_latest(winner, saved)
    and if winner == record and record.visit.action is :pulled {
      counting_at(place, saved.filter(other => other != record)) == @runners_up.get(place)
    }
}

// A record that none at its place supersedes is the one that counts there.
proof fn counts_if_unbeaten(found: Record?, place: Place, records: [Record]) {
  require merge.have_distinct_keys(records)
  require if found is some(kept) { kept.visit.place == place and records.has(kept) }
  require every record in records {
    if record.visit.place == place { found is some(kept) and not record.supersedes(kept) }
  }

  claim counting_at(place, records) == found
}
