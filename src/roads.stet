// The routes for roads and their teams.
import error
import json { Json }
import server/http { Created, Reply, Request, Response, SignedIn }
import server/private_rows { Private }
import server/verbs { Verbs }
import ./state { database, Road, RoadName, Role }

const max_roads_founded = 1_000

pub fn add_routes(edit router: http.Router<Text>) { router.write("POST /roads", create) }

data NewRoad is Json { name: RoadName }
data RoadSummary is Json { id: Text, name: Text, role: Role }

fn create(caller: SignedIn<Text>, request: Request, new: NewRoad) -> Response {
  database.write(request, caller, (state, tx) => {
    if state.roads.count_by(it => it.founder, tx.user_id) >= max_roads_founded {
      fail error.conflict("a member may start {max_roads_founded} roads", code: "too_many_roads")
    }

    id = tx.new_id()
    var road = Road { name: new.name, founder: tx.user_id, team: Map() }
    road.team[tx.user_id] = :manager
    state.roads.insert(id, Private(id, road))
    Created(RoadSummary { id, name: new.name, role: :manager }).respond()
  })
}
