// The route that takes a crew's records.
import error { Error }
import format
import json { Json }
import server/http { Request, Response, SignedIn }
import server/private_rows { Private }
import server/rules
import server/saved_state { Tx }
import server/verbs { Verbs }
import ./access { Viewer }
import ./design { Place }
import ./entries { Entry }
import ./fetch
import ./merge { Record }
import ./state { database, max_records, max_records_for_new_place, RecordKey, State }
import ./surveys { Survey }
import ./warnings { Warning }

const max_upload_size = 5_000

// A record from a clock that's far ahead would outrank every later visit to its stake.
const max_clock_lead = 5m

pub fn add_routes(edit router: http.Router<Text>) {
  // An upload reads every record at its places, which may be all that the road has.
  router.with(http.Options { max_body: 4 << 20, cpu: 15s, memory: 512 << 20 }, group => {
    group.write("POST /roads/:road/records", upload)
  })
}

type Entries = List<Entry> where it.size <= max_upload_size, "may have 5,000 records"
data Upload is Json { records: Entries }

data Receipt is Json {
  added: Int,
  repeated: Int,
  warnings: List<Warning>,
  survey: format.Flat<Survey>,
}

// Saves all of the records or none. A crew that got no reply can send them all again.
fn upload(caller: SignedIn<Text>, request: Request, road: Str, sent: Upload) -> Response {
  // A stored reply would judge the stakes by a revision that may no longer be current. The records'
  // own ids already make a repeat safe.
  author = rules.caller(caller).ignore_idempotency_key()
  database.write(request, author, (state, tx) => {
    viewer = access.writer_for(state, tx, road)
    viewer.require_role(:crew)
    added = save_upload(edit state, tx, viewer, sent.records)
    records =
      sent.records.map(entry => Record { crew: tx.user_id, id: entry.id, visit: entry.visit() })
    http.json_of(200, receipt_for(state, viewer, records, added))
  })
}

// Judges an upload once the whole of it is saved.
fn receipt_for(state: State, viewer: Viewer, sent: [Record], added: Int) -> Receipt {
  proved require every record in sent { viewer.has_saved(state, record) }
  claim succeeds == (viewer.current_design(state) is not none)
  claim if succeeds {
    result.survey.value.is_right(state, viewer, place => places_of(sent).has(place))
      and result.warnings
        == warnings.all_due(sent, fetch.records_at(state, viewer, places_of(sent)))
  }

  claim if succeeds {
    every at in 0..sent.size {
      warnings.is_accounted_for(
        sent,
        at,
        result.warnings,
        own => viewer.is_latest_saved(state, own),
      )
    }
  }

  places = places_of(sent)
  saved = fetch.records_at(state, viewer, places)
  Receipt {
    added,
    repeated: sent.size - added,
    warnings: warnings.for_upload(sent, saved),
    survey: format.Flat { value: surveys.survey_places(state, viewer, places, saved) },
  }
}

fn places_of(records: [Record]) -> Set<Place> {
  claim every place: Place {
    result.has(place) == any record in records { record.visit.place == place }
  }

  Set.of(records.map(record => record.visit.place))
}

spec fn is_saved(entry: Entry, state: State, viewer: Viewer, crew: Str) -> Bool {
  viewer.saved_record(state, (viewer.road_id(), crew, entry.id)) is some(record)
    and entry.is_sent_as(record, crew)
}

// A repeat, or a record with an unused id, a believable time and a published revision that has its
// layer.
spec fn is_acceptable(entry: Entry, state: State, viewer: Viewer, tx: Tx) -> Bool {
  is_saved(entry, state, viewer, tx.user_id)
    or (state.records.row((viewer.road_id(), tx.user_id, entry.id)) is none
      and entry.recorded_at <= tx.now + 5m
      and if entry.action is :planted(planting) {
        viewer.saved_design(state, planting.revision) is some(design)
          and design.has_layer(planting.layer)
      })
}

spec fn are_acceptable(entries: [Entry], state: State, viewer: Viewer, tx: Tx) -> Bool {
  every entry in entries {
    is_acceptable(entry, state, viewer, tx) and every other in entries {
      if other.id == entry.id { other == entry }
    }
  }
}

// Nothing else is added or changed, so a repeat adds nothing.
spec fn adds_only(entries: [Entry], before: State, after: State, road_id: Str, crew: Str) -> Bool {
  every key: RecordKey {
    identical(after.records.row(key), before.records.row(key))
      or (before.records.row(key) is none
        and any entry in entries { key == (road_id, crew, entry.id) })
  }
}

spec fn are_at_old_places(entries: [Entry], state: State, viewer: Viewer) -> Bool {
  every entry in entries { state.is_visited(viewer.road_id(), entry.visit().place) }
}

// Saves the entries if the road has room for them, and returns how many were new.
fn save_upload(edit state: State, tx: Tx, viewer: Viewer, entries: [Entry]) -> Int {
  spec count_before = (old state).record_count(viewer.road_id())
  spec all_acceptable = are_acceptable(entries, old state, viewer, tx)
  spec is_correction = are_at_old_places(entries, old state, viewer)
  claim succeeds
    == (all_acceptable
      and (state.record_count(viewer.road_id()) == count_before
        or state.record_count(viewer.road_id()) <= if is_correction { 400_000 } else { 200_000 }))
  claim adds_only(entries, old state, state, viewer.road_id(), tx.user_id)
  claim if succeeds {
    every entry in entries { is_saved(entry, state, viewer, tx.user_id) }
  }

  // A full road gets no new place, and no record past its last limit.
  claim if succeeds and state.record_count(viewer.road_id()) > 200_000 {
    every key: RecordKey {
      if (old state).records.row(key) is none and viewer.saved_record(state, key) is some(record) {
        (old state).is_visited(viewer.road_id(), record.visit.place)
          and state.record_count(viewer.road_id()) <= 400_000
      }
    }
  }

  // A wrong stake can be put right, for as long as the road has room for any record.
  claim if all_acceptable and is_correction and count_before + entries.size <= 400_000 { succeeds }

  // A crew that got no reply can send its upload again, however full the road is.
  claim if every entry in entries { is_saved(entry, old state, viewer, tx.user_id) } { succeeds }

  road = viewer.road_id()
  has_new_place = entries.any(entry => not state.has_record_at(road, entry.visit().place))
  limit = if has_new_place { max_records_for_new_place } else { max_records }
  added = save_entries(edit state, tx, viewer, entries)
  if added > 0 and state.records.count_under(road) > limit {
    fail error.conflict(
      "a road may have {max_records} records, and no new place after {max_records_for_new_place}",
      code: "too_many_records",
    )
  }

  added
}

// Returns how many of them were new.
fn save_entries(edit state: State, tx: Tx, viewer: Viewer, entries: [Entry]) -> Int {
  spec road_id = viewer.road_id()
  claim succeeds == are_acceptable(entries, old state, viewer, tx)
  claim if succeeds {
    every entry in entries { is_saved(entry, state, viewer, tx.user_id) }
  }

  claim adds_only(entries, old state, state, road_id, tx.user_id)
  claim if succeeds {
    result == state.records.count_in(:all) - (old state).records.count_in(:all)
      and result == state.record_count(road_id) - (old state).record_count(road_id)
      and 0 <= result <= entries.size
      and (result == 0) == every entry in entries { is_saved(entry, old state, viewer, tx.user_id) }
  }

  road = viewer.road_id()
  var added = 0
  for at, entry in entries {
    invariant added == state.records.count_in(:all) - (old state).records.count_in(:all)
    invariant added == state.record_count(road_id) - (old state).record_count(road_id)
    invariant 0 <= added <= at
    invariant (added == 0)
      == every done in entries[..at] { is_saved(done, old state, viewer, tx.user_id) }
    invariant every done in entries[..at] {
      is_saved(done, state, viewer, tx.user_id) and is_acceptable(done, old state, viewer, tx)
    }

    invariant adds_only(entries[..at], old state, state, road_id, tx.user_id)

    key = (road, tx.user_id, entry.id)
    if state.records.get(key) is some(saved) {
      if viewer.record(key, saved).visit != entry.visit() {
        fail blame(error.conflict("is the id of a different record", code: "id_reused"), at, "id")
      }
    } else {
      check_new(state, tx, viewer, at, entry)
      state.records.insert(key, Private(road, entry.visit()))
      added += 1
    }
  }

  added
}

fn check_new(state: State, tx: Tx, viewer: Viewer, at: Int, entry: Entry) {
  if entry.recorded_at > tx.now + max_clock_lead {
    fail blame(error.bad_request("is in the future", code: "in_future"), at, "recorded_at")
  }

  :planted(planting) = entry.action else return
  has_layer = viewer.read_revision(
    state,
    planting.revision,
    saved => saved.design.has_layer(planting.layer),
  ) else {
    unknown = error.bad_request("hasn't been published", code: "unknown_revision")
    fail blame(unknown, at, "action.planted.revision")
  }

  if not has_layer {
    unknown = error.bad_request("isn't a layer of that revision", code: "unknown_layer")
    fail blame(unknown, at, "action.planted.layer")
  }
}

fn blame(take failure: Error, at: Int, field: Str) -> Error {
  error.with_field(failure, "records[{at}].{field}")
}
