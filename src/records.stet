// The route that lists a road's records.
import json { Json }
import server/http { Request, SignedIn }
import server/verbs { Verbs }
import ./access
import ./entries { Entry }
import ./merge { Record }
import ./paging { PageSize }
import ./state { database, State }

pub fn add_routes(edit router: http.Router<Text>) { router.read("GET /roads/:road/records", list) }

pub data Paging is http.Query { cursor: Text = "", limit: PageSize = 200 }

data Listed is Json { crew: Text, record: Entry }
pub data Listing { records: List<Listed>, next: Text? }
Listing is Json { writes_null = true }

fn list(caller: SignedIn<Text>, request: Request, road: Str, paging: Paging) -> Listing {
  database.read(request, state => page_for(state, caller, road, paging))
}

// Every record in order along the road, including those that were superseded.
pub fn page_for(state: State, caller: SignedIn<Text>, road: Str, paging: Paging) -> Listing {
  viewer = access.viewer_for(state, caller, road)
  rows = state.records.all_by(it => it.place).under(road)
  page = rows.page(paging.cursor, paging.limit, (key, stored) => {
    Record { crew, id, visit } = viewer.record(key, stored)
    Listed { crew, record: Entry.of(id, visit) }
  })

  Listing { records: page.items, next: page.next }
}
