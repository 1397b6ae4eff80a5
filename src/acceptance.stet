// The rules for accepting each record of an upload, and saving those that are new.
import error { Error }
import server/private_rows { Private }
import server/saved_state { Tx }
import ./access { Viewer }
import ./entries { Entry }
import ./state { RecordKey, State }

// A record from a clock that's far ahead would outrank every later visit to its stake.
const max_clock_lead = 5m

// Fails at the first entry that can't be accepted. Returns how many were new.
pub fn save_entries(edit state: State, tx: Tx, viewer: Viewer, entries: [Entry]) -> Int {
  claim succeeds == are_acceptable(entries, old state, viewer, tx)
  claim if succeeds { are_saved(entries, state, viewer, tx.user_id) }
  claim adds_only(entries, old state, state, viewer.road_id(), tx.user_id)
  claim if succeeds {
    has_grown_by(result, old state, state, viewer.road_id())
      and 0 <= result <= entries.size
      and (result == 0) == are_saved(entries, old state, viewer, tx.user_id)
  }

  road_id = viewer.road_id()
  var added = 0
  for at, entry in entries {
    invariant has_grown_by(added, old state, state, road_id)
    invariant 0 <= added <= at
    invariant (added == 0) == are_saved(entries[..at], old state, viewer, tx.user_id)
    invariant every done in entries[..at] {
      is_saved(done, state, viewer, tx.user_id) and is_acceptable(done, old state, viewer, tx)
    }

    invariant adds_only(entries[..at], old state, state, road_id, tx.user_id)

    key = (road_id, tx.user_id, entry.id)
    if state.records.get(key) is some(saved) {
      if viewer.record(key, saved).visit != entry.visit() {
        fail blame(error.conflict("is the id of a different record", code: "id_reused"), at, "id")
      }
    } else {
      check_new(state, tx, viewer, at, entry)
      state.records.insert(key, Private(road_id, entry.visit()))
      added += 1
    }
  }

  added
}

fn check_new(state: State, tx: Tx, viewer: Viewer, at: Int, entry: Entry) {
  if entry.recorded_at > tx.now + max_clock_lead {
    fail blame(error.bad_request("is in the future", code: "in_future"), at, "recorded_at")
  }

  :planted(planting) = entry.action else return
  has_layer = viewer.read_revision(
    state,
    planting.revision,
    saved => saved.design.has_layer(planting.layer),
  ) else {
    unknown = error.bad_request("hasn't been published", code: "unknown_revision")
    fail blame(unknown, at, "action.planted.revision")
  }

  if not has_layer {
    unknown = error.bad_request("isn't a layer of that revision", code: "unknown_layer")
    fail blame(unknown, at, "action.planted.layer")
  }
}

fn blame(take failure: Error, at: Int, field: Str) -> Error {
  error.with_field(failure, "records[{at}].{field}")
}

// The rest of this file is for the claims, and never runs.

spec fn is_saved(entry: Entry, state: State, viewer: Viewer, crew: Str) -> Bool {
  viewer.saved_record(state, (viewer.road_id(), crew, entry.id)) is some(record)
    and entry.is_sent_as(record, crew)
}

pub spec fn are_saved(entries: [Entry], state: State, viewer: Viewer, crew: Str) -> Bool {
  every entry in entries { is_saved(entry, state, viewer, crew) }
}

// A repeat, or a record with an unused id, a believable time and a published revision that has its
// layer.
spec fn is_acceptable(entry: Entry, state: State, viewer: Viewer, tx: Tx) -> Bool {
  is_saved(entry, state, viewer, tx.user_id)
    or (state.records.row((viewer.road_id(), tx.user_id, entry.id)) is none
      and entry.recorded_at <= tx.now + 5m
      and if entry.action is :planted(planting) {
        viewer.saved_design(state, planting.revision) is some(design)
          and design.has_layer(planting.layer)
      })
}

// Each is acceptable, and no two different ones have the same id.
pub spec fn are_acceptable(entries: [Entry], state: State, viewer: Viewer, tx: Tx) -> Bool {
  every entry in entries {
    is_acceptable(entry, state, viewer, tx) and every other in entries {
      if other.id == entry.id { other == entry }
    }
  }
}

// Nothing else is added or changed, so a repeat adds nothing.
pub spec fn adds_only(
  entries: [Entry],
  before: State,
  after: State,
  road_id: Str,
  crew: Str,
) -> Bool {
  every key: RecordKey {
    identical(after.records.row(key), before.records.row(key))
      or (before.records.row(key) is none
        and any entry in entries { key == (road_id, crew, entry.id) })
  }
}

// Whether the store has `count` more records, and so does this road.
spec fn has_grown_by(count: Int, before: State, after: State, road_id: Str) -> Bool {
  count == after.records.count_in(:all) - before.records.count_in(:all)
    and count == after.record_count(road_id) - before.record_count(road_id)
}
