// The route that takes a crew's records. An upload's form is checked as it's read, and then its
// caller's role, each of its records and the road's room. Last, it's answered with a receipt.
import json { Json }
import server/http { Request, Response, SignedIn }
import server/rules
import server/saved_state { Tx }
import server/verbs { Verbs }
import ./acceptance { adds_only, are_acceptable, are_saved }
import ./access { Viewer }
import ./entries { Entry }
import ./merge { Record }
import ./receipts { receipt_for }
import ./room
import ./state { database, State }

const max_upload_size = 5_000

pub fn add_routes(edit router: http.Router<Text>) {
  // An upload reads every record at its places, which may be all that the road has.
  router.with(http.Options { max_body: 4 << 20, cpu: 15s, memory: 512 << 20 }, group => {
    group.write("POST /roads/:road/records", upload)
  })
}

type Entries = List<Entry> where it.size <= max_upload_size, "may have 5,000 records"
data Upload is Json { records: Entries }

// Saves all of the records or none. A crew that got no reply can send them all again.
fn upload(caller: SignedIn<Text>, request: Request, road: Str, sent: Upload) -> Response {
  // A stored reply would judge the stakes by a revision that may no longer be current. The records'
  // own ids already make a repeat safe.
  author = rules.caller(caller).ignore_idempotency_key()
  database.write(request, author, (state, tx) => {
    viewer = access.writer_for(state, tx, road)
    viewer.require_role(:crew)
    added = save_upload(edit state, tx, viewer, sent.records)
    records =
      sent.records.map(entry => Record { crew: tx.user_id, id: entry.id, visit: entry.visit() })
    http.json_of(200, receipt_for(state, viewer, records, added))
  })
}

// Saves the entries if the road has room for them, and returns how many were new. If it fails,
// `state` may have some or all of them, and the store throws it away.
fn save_upload(edit state: State, tx: Tx, viewer: Viewer, entries: [Entry]) -> Int {
  spec is_acceptable = are_acceptable(entries, old state, viewer, tx)

  // An upload is refused for a bad record or for lack of room, and for nothing else. One that's
  // refused for room has been put in `state` by then, which is how this can count what it added.
  claim succeeds == (is_acceptable and room.had_room_for(entries, old state, state, viewer))
  claim adds_only(entries, old state, state, viewer.road_id(), tx.user_id)
  claim if succeeds { are_saved(entries, state, viewer, tx.user_id) }
  claim if succeeds { room.is_not_overfilled(old state, state, viewer) }

  // A wrong stake can be put right, for as long as the road has room for any record.
  claim if is_acceptable and room.is_correction_that_fits(entries, old state, viewer) { succeeds }

  // A crew that got no reply can send its upload again, however full the road is.
  claim if are_saved(entries, old state, viewer, tx.user_id) { succeeds }

  limit = room.limit_for(entries, state, viewer.road_id())
  added = acceptance.save_entries(edit state, tx, viewer, entries)
  if added > 0 { room.require_within(limit, state, viewer.road_id()) }
  added
}
