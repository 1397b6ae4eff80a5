// The routes for roads and their teams.
import error
import json { Json }
import server/http { Created, Reply, Request, Response, SignedIn }
import server/private_rows { Private }
import server/saved_state { Tx }
import server/verbs { Verbs }
import ./access
import ./paging { PageSize }
import ./state { database, Road, RoadName, Role, State }

const max_roads_founded = 1_000
const max_team_size = 500

pub fn add_routes(edit router: http.Router<Text>) {
  router.write("POST /roads", create)
  router.read("GET /roads", list)
  router.read("GET /roads/:road/team", show_team)
  router.write("PUT /roads/:road/team/:member", set_role)
  router.write("DELETE /roads/:road/team/:member", dismiss)
}

data NewRoad is Json { name: RoadName }
data RoadSummary is Json { id: Text, name: Text, role: Role }

fn create(caller: SignedIn<Text>, request: Request, new: NewRoad) -> Response {
  database.write(request, caller, (state, tx) => {
    if state.roads.count_by(it => it.founder, tx.user_id) >= max_roads_founded {
      fail error.conflict("a member may start {max_roads_founded} roads", code: "too_many_roads")
    }

    id = tx.new_id()
    var road = Road { name: new.name, founder: tx.user_id, team: Map() }
    road.team[tx.user_id] = :manager
    state.roads.insert(id, Private(id, road))
    Created(RoadSummary { id, name: new.name, role: :manager }).respond()
  })
}

data Paging is http.Query { cursor: Text = "", limit: PageSize = 1_000 }

data RoadList { roads: List<RoadSummary>, next: Text? }
RoadList is Json { writes_null = true }

fn list(caller: SignedIn<Text>, request: Request, paging: Paging) -> RoadList {
  database.read(request, state => roads_for(state, caller, paging))
}

// The oldest roads come first.
fn roads_for(state: State, caller: SignedIn<Text>, paging: Paging) -> RoadList {
  // Anyone can put the caller on a team, so no quota limits how many roads they have.
  claim if succeeds { result.roads.size <= 1_000 }

  rows = state.roads.all_with_key(it => it.member, caller.id)
  page = rows.page(paging.cursor, paging.limit, (id, _) => {
    viewer = access.viewer_for(state, caller, id)
    RoadSummary { id, name: viewer.road(state).name, role: viewer.role }
  })

  RoadList { roads: page.items, next: page.next }
}

data Teammate is Json { member: Text, name: Text, role: Role }
data Team is Json { team: List<Teammate> }

pub fn team_for(state: State, caller: SignedIn<Text>, road: Str) -> Map<Text, Role> {
  access.viewer_for(state, caller, road).road(state).team
}

fn show_team(caller: SignedIn<Text>, request: Request, road: Str) -> Team {
  roles = database.read(request, state => team_for(state, caller, road))
  accounts = database.members()
  Team {
    team: roles.map((member, role) => {
      account = accounts.get(member) else panic("an account is never removed")
      Teammate { member, name: account.name, role }
    }),
  }
}

data NewRole is Json { role: Role }

fn set_role(
  caller: SignedIn<Text>,
  request: Request,
  road: Str,
  member: Str,
  new: NewRole,
) -> Response {
  database.write(request, caller, (state, tx) => {
    var changed = road_to_manage(state, tx, road, member)
    if tx.members.get(member) is none { fail error.not_found("there is no such member") }
    changed.team[member] = new.role
    if changed.team.size > max_team_size {
      fail error.conflict("a team may have {max_team_size} members", code: "team_full")
    }

    state.roads.put(road, Private(road, changed))
    http.empty(204)
  })
}

fn dismiss(caller: SignedIn<Text>, request: Request, road: Str, member: Str) -> Response {
  database.write(request, caller, (state, tx) => {
    var changed = road_to_manage(state, tx, road, member)
    if not changed.team.has(member) { fail error.not_found("they aren't on the team") }
    changed.team.retain((id, _) => id != member)
    state.roads.put(road, Private(road, changed))

    // A repeat of one of their earlier writes mustn't show them the road once they've left it.
    tx.withhold_stored_responses(member)
    http.empty(204)
  })
}

// Fails unless the caller may change `member`'s place on the road's team.
fn road_to_manage(state: State, tx: Tx, road_id: Str, member: Str) -> Road {
  viewer = access.writer_for(state, tx, road_id)
  viewer.require_role(:manager)
  if member == tx.user_id {
    fail error.conflict("only another manager can change your role", code: "own_role")
  }

  viewer.road(state)
}
