// How many records a road has room for. Past the lower limit it takes only corrections, which are
// uploads whose places all have records already.
import error
import ./access { Viewer }
import ./entries { Entry }
import ./state { max_records, max_records_for_new_place, RecordKey, State }

// How many records the road may have once these are saved. Ask before saving them, since afterward
// none of their places is new.
pub fn limit_for(entries: [Entry], state: State, road_id: Str) -> Int {
  has_new_place = entries.any(entry => not state.has_record_at(road_id, entry.visit().place))
  if has_new_place { max_records_for_new_place } else { max_records }
}

pub fn require_within(limit: Int, state: State, road_id: Str) {
  if state.records.count_under(road_id) > limit {
    fail error.conflict(
      "a road may have {max_records} records, and no new place after {max_records_for_new_place}",
      code: "too_many_records",
    )
  }
}

// The rest of this file is for the claims, and never runs. It has the limits as numbers, so that a
// slip in the constants doesn't change the claims too.

spec fn is_correction(entries: [Entry], state: State, viewer: Viewer) -> Bool {
  every entry in entries { state.is_visited(viewer.road_id(), entry.visit().place) }
}

// Whether saving the entries added nothing, or left the road within the limit for such an upload.
pub spec fn had_room_for(entries: [Entry], before: State, after: State, viewer: Viewer) -> Bool {
  count = after.record_count(viewer.road_id())
  count == before.record_count(viewer.road_id())
    or count <= if is_correction(entries, before, viewer) { 400_000 } else { 200_000 }
}

// Whether this is a correction that the road has room for, even if all of its records are new.
pub spec fn is_correction_that_fits(entries: [Entry], state: State, viewer: Viewer) -> Bool {
  is_correction(entries, state, viewer)
    and state.record_count(viewer.road_id()) + entries.size <= 400_000
}

// A road that's left with over 200,000 records got no new place, and no record past its last limit.
pub spec fn is_not_overfilled(before: State, after: State, viewer: Viewer) -> Bool {
  count = after.record_count(viewer.road_id())
  count <= 200_000 or every key: RecordKey {
    if before.records.row(key) is none and viewer.saved_record(after, key) is some(record) {
      before.is_visited(viewer.road_id(), record.visit.place) and count <= 400_000
    }
  }
}
