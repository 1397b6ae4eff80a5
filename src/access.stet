// Who may do what. Handlers look inside a road's rows only through these functions.
import error
import server/private_rows { Private, Reader }
import ./merge { Record, Visit }
import ./state { RecordKey, Revision, Road, Role, State }

// A member of one road's team. All of them may read everything about that road.
pub check Viewer { reader: Reader, pub role: Role }

// Someone else's road gets 404, as if it didn't exist.
pub fn viewer_for(state: State, member: Str, road_id: Str) -> Viewer {
  claim succeeds == (state.role(road_id, member) is not none)
  claim if succeeds {
    result.reader.owner == road_id and state.role(road_id, member) == result.role
  }

  role = error.found(state.role(road_id, member))
  Viewer { reader: private_rows.read_as(road_id), role }
}

pub fn Viewer.road_id(self) -> Str { @reader.owner }

pub fn Viewer.require_role(self, needed: Role) {
  if not @role.covers(needed) {
    fail error.forbidden("this needs the {needed} role", code: "not_allowed")
  }
}

pub fn Viewer.road(self, state: State) -> Road {
  stored = state.roads.get(@road_id()) else panic("a road is never removed")
  stored.read(@reader) else panic("a road's row is its own")
}

// Calls `f` on a revision, which may be too large to copy for each stake. Returns none if the road
// has no such revision.
pub fn Viewer.read_revision<R: Owned>(self, state: State, number: Int, f: fn(Revision) -> R) -> R? {
  state.revisions.read((@road_id(), number), stored => {
    f(stored.read(@reader) else panic("a revision belongs to the road in its key"))
  })
}

pub fn Viewer.record(self, key: RecordKey, stored: Private<Visit>) -> Record {
  (_, crew, id) = key
  Record {
    crew,
    id,
    visit: stored.read(@reader) else panic("a record belongs to the road in its key"),
  }
}
