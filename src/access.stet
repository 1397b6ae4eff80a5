// Who may do what. Handlers look inside a road's rows only through these functions.
import error
import server/http { SignedIn }
import server/private_rows { Private, Reader }
import server/saved_state { Tx }
import ./design { Design }
import ./merge { Record, Visit }
import ./state { RecordKey, Revision, Road, Role, State }

// A member of one road's team. All of them may read everything about that road.
pub check Viewer { reader: Reader, pub role: Role }

// These take the caller or the change, and not an id, so a handler can't ask as someone else.
pub fn viewer_for(state: State, caller: SignedIn<Text>, road_id: Str) -> Viewer {
  claim succeeds == state.is_on_team(road_id, caller.id)
  claim if succeeds { result.road_id() == road_id }

  admit(state, caller.id, road_id)
}

pub fn writer_for(state: State, tx: Tx, road_id: Str) -> Viewer {
  claim succeeds == state.is_on_team(road_id, tx.user_id)
  claim if succeeds {
    result.road_id() == road_id and state.role(road_id, tx.user_id) == result.role
  }

  admit(state, tx.user_id, road_id)
}

// Someone else's road gets 404, as if it didn't exist.
fn admit(state: State, member: Str, road_id: Str) -> Viewer {
  claim succeeds == (state.role(road_id, member) is not none)
  claim if succeeds {
    result.reader.owner == road_id and state.role(road_id, member) == result.role
  }

  role = error.found(state.role(road_id, member))
  Viewer { reader: private_rows.read_as(road_id), role }
}

pub fn Viewer.road_id(self) -> Str { @reader.owner }

pub fn Viewer.require_role(self, needed: Role) {
  claim succeeds == @role.covers(needed)

  if not @role.covers(needed) {
    fail error.forbidden("this needs the {needed} role", code: "not_allowed")
  }
}

pub fn Viewer.road(self, state: State) -> Road {
  stored = state.roads.get(@road_id()) else panic("a road is never removed")
  stored.read(@reader) else panic("a road's row is its own")
}

// Calls `f` on a revision, which may be too large to copy for each stake. Returns none if the road
// has no such revision.
pub fn Viewer.read_revision<R: Owned>(self, state: State, number: Int, f: fn(Revision) -> R) -> R? {
  state.revisions.read((@road_id(), number), stored => {
    f(stored.read(@reader) else panic("a revision belongs to the road in its key"))
  })
}

pub fn Viewer.record(self, key: RecordKey, stored: Private<Visit>) -> Record {
  (_, crew, id) = key
  Record {
    crew,
    id,
    visit: stored.read(@reader) else panic("a record belongs to the road in its key"),
  }
}

// What the store holds for the viewer's road, for claims about what a route fetches.

pub spec fn Viewer.saved_design(self, state: State, number: Int) -> Design? {
  stored = try state.revisions.row((@road_id(), number))
  stored.read(@reader)?.design
}

pub spec fn Viewer.current_design(self, state: State) -> Design? {
  @saved_design(state, state.revision_count(@road_id()))
}

pub spec fn Viewer.saved_record(self, state: State, key: RecordKey) -> Record? {
  if key.0 != @road_id() { return none }
  stored = try state.records.row(key)
  Record { crew: key.1, id: key.2, visit: try stored.read(@reader) }
}

pub spec fn Viewer.has_saved(self, state: State, record: Record) -> Bool {
  @saved_record(state, (@road_id(), record.crew, record.id)) == record
}

// Whether no saved record at this one's place supersedes it.
pub spec fn Viewer.is_latest_saved(self, state: State, record: Record) -> Bool {
  every key: RecordKey {
    if @saved_record(state, key) is some(other) and other.visit.place == record.visit.place {
      not other.supersedes(record)
    }
  }
}
