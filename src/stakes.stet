// The routes that say how the stakes in the ground compare with the current design.
import error
import json { Json }
import server/http { Request, Response, SignedIn }
import server/verbs { Verbs }
import ./access { Viewer }
import ./design { Place, Tolerance }
import ./merge { Record }
import ./review { Finding }
import ./state { database, State }
import ./stretches { Gap, Stretch }
import ./units { Station, max_station }

pub fn add_routes(edit router: http.Router<Text>) {
  router.with(http.Options { cpu: 5s }, group => {
    group.read("GET /roads/:road/stakes", list)
    group.read("GET /roads/:road/revisits", list_revisits)
  })
}

// Some of a road's stakes, and the revision that they were compared with.
pub data Survey is Json { revision: Int, tolerance_mm: Tolerance, stakes: List<Finding> }

// `records` has to have every record at each of its places, or a superseded one could be shown.
fn survey(state: State, viewer: Viewer, records: [Record]) -> Survey {
  revision = state.current_revision(viewer.road_id())
  current = viewer.read_revision(state, revision, saved => saved.design)
    else fail error.conflict("the road has no design yet", code: "no_design")

  stakes = merge.standing_stakes(records).map(stake => {
    staked = viewer.read_revision(
      state,
      stake.planting.revision,
      saved => saved.design.height_mm(stake.place),
    )
    review.assess(stake, staked else panic("a record names a published revision"), current)
  })

  Survey { revision, tolerance_mm: current.tolerance_mm, stakes }
}

pub fn survey_places(state: State, viewer: Viewer, places: Set<Place>) -> Survey {
  var records = List<Record>()
  for place in places {
    index_key = (viewer.road_id(), place.station_mm, place.offset_mm)
    for row in state.records.all_with_key(it => it.place, index_key) {
      records.push(viewer.record(row.key(), row.value()))
    }
  }

  survey(state, viewer, records)
}

// A part of the road, including both of its ends.
data Span is http.Query { from_mm: Station = -max_station, to_mm: Station = max_station }

fn survey_span(state: State, viewer: Viewer, span: Span) -> Survey {
  // An empty answer would look like a stretch with nothing wrong.
  if span.from_mm > span.to_mm {
    fail error.with_field(error.bad_request("can't be less than from_mm"), "to_mm")
  }

  road = viewer.road_id()
  rows = state.records.all_by(it => it.place).from((road, span.from_mm)).through((road, span.to_mm))
  survey(state, viewer, rows.map(row => viewer.record(row.key(), row.value())))
}

// This and `list_revisits` encode the reply inside the read, where a long one doesn't hold up other
// requests.
fn list(caller: SignedIn<Text>, request: Request, road: Str, span: Span) -> Response {
  database.read(request, state => {
    http.json_of(200, survey_span(state, access.viewer_for(state, caller.id, road), span))
  })
}

data Grouping is http.Query { max_gap_mm: Gap = 50_000 }

data Revisits is Json {
  revision: Int,
  tolerance_mm: Tolerance,
  stretches: List<Stretch>,
  off_design: List<Finding>,
}

fn list_revisits(
  caller: SignedIn<Text>,
  request: Request,
  road: Str,
  span: Span,
  grouping: Grouping,
) -> Response {
  database.read(request, state => {
    viewer = access.viewer_for(state, caller.id, road)
    Survey { revision, tolerance_mm, stakes } = survey_span(state, viewer, span)
    revisits = Revisits {
      revision,
      tolerance_mm,
      stretches: stretches.to_revisit(stakes, grouping.max_gap_mm),
      off_design: stakes.filter(stake => stake.status == :off_design),
    }

    http.json_of(200, revisits)
  })
}
