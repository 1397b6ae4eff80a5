// The routes that say how the stakes in the ground compare with the current design.
import json { Json }
import server/http { Request, Response, SignedIn }
import server/verbs { Verbs }
import ./access
import ./design { Tolerance }
import ./fetch { Span }
import ./review { Finding }
import ./state { database }
import ./stretches { Gap, Stretch }
import ./surveys { Survey, survey_span }

pub fn add_routes(edit router: http.Router<Text>) {
  router.with(http.Options { cpu: 5s }, group => {
    group.read("GET /roads/:road/stakes", list)
    group.read("GET /roads/:road/revisits", list_revisits)
  })
}

// This and `list_revisits` encode the reply inside the read, where a long one doesn't hold up other
// requests.
fn list(caller: SignedIn<Text>, request: Request, road: Str, span: Span) -> Response {
  database.read(request, state => {
    http.json_of(200, survey_span(state, access.viewer_for(state, caller.id, road), span))
  })
}

data Grouping is http.Query { max_gap_mm: Gap = 50_000 }

data Revisits is Json {
  revision: Int,
  tolerance_mm: Tolerance,
  stretches: List<Stretch>,
  off_design: List<Finding>,
}

fn list_revisits(
  caller: SignedIn<Text>,
  request: Request,
  road: Str,
  span: Span,
  grouping: Grouping,
) -> Response {
  database.read(request, state => {
    viewer = access.viewer_for(state, caller.id, road)
    Survey { revision, tolerance_mm, stakes } = survey_span(state, viewer, span)
    revisits = Revisits {
      revision,
      tolerance_mm,
      stretches: stretches.to_revisit(stakes, grouping.max_gap_mm),
      off_design: stakes.filter(stake => stake.status == :off_design),
    }

    http.json_of(200, revisits)
  })
}
