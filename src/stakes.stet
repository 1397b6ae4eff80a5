// The routes that say how the stakes in the ground compare with the current design.
import json { Json }
import server/http { Request, Response, SignedIn }
import server/verbs { Verbs }
import ./access
import ./design { Tolerance }
import ./fetch { Span }
import ./review { Finding }
import ./rounding { Step }
import ./state { database, State }
import ./stretches { Gap, Stretch }
import ./surveys { Survey, survey_span }

pub fn add_routes(edit router: http.Router<Text>) {
  router.with(http.Options { cpu: 5s, memory: 512 << 20 }, group => {
    group.read("GET /roads/:road/stakes", list)
    group.read("GET /roads/:road/revisits", list_revisits)
  })
}

data Figures is http.Query { round_mm: Step = 1 }

// This and `list_revisits` encode the reply inside the read, where a long one doesn't hold up other
// requests.
fn list(
  caller: SignedIn<Text>,
  request: Request,
  road: Str,
  span: Span,
  figures: Figures,
) -> Response {
  database.read(request, state => {
    http.json_of(200, rounded(survey_for(state, caller, road, span), figures.round_mm))
  })
}

pub fn survey_for(state: State, caller: SignedIn<Text>, road: Str, span: Span) -> Survey {
  claim if succeeds { result.is_in_order() }

  survey_span(state, access.viewer_for(state, caller, road), span)
}

fn rounded(take survey: Survey, step: Step) -> Survey {
  claim result.revision == old survey.revision and result.tolerance_mm == old survey.tolerance_mm
  claim result.stakes.size == old survey.stakes.size
  claim every at in 0..result.stakes.size {
    rounding.is_rounded(result.stakes[at], (old survey).stakes[at], step)
  }

  claim if (old survey).is_in_order() { result.is_in_order() }

  for edit finding in survey.stakes { rounding.round_fresh(edit finding, step) }
  survey
}

data Grouping is http.Query { max_gap_mm: Gap = 50_000 }

data Revisits is Json {
  revision: Int,
  tolerance_mm: Tolerance,
  stretches: List<Stretch>,
  off_design: List<Finding>,
}

fn list_revisits(
  caller: SignedIn<Text>,
  request: Request,
  road: Str,
  span: Span,
  grouping: Grouping,
  figures: Figures,
) -> Response {
  database.read(request, state => {
    survey = rounded(survey_for(state, caller, road, span), figures.round_mm)
    http.json_of(200, revisits_in(survey, grouping.max_gap_mm))
  })
}

fn revisits_in(survey: Survey, max_gap: Gap) -> Revisits {
  proved require survey.is_in_order()
  claim result.revision == survey.revision and result.tolerance_mm == survey.tolerance_mm
  claim result.stretches == stretches.to_revisit(survey.stakes, max_gap)
  claim result.off_design == survey.stakes.filter(stake => stake.status == :off_design)

  // No stake that could mislead a builder goes unreported, and no crew is sent to a good one.
  claim every stake in survey.stakes {
    (stake.status != :good)
      == (result.off_design.has(stake)
        or result.stretches.flat_map(stretch => stretch.stakes).has(stake))
  }

  Revisits {
    revision: survey.revision,
    tolerance_mm: survey.tolerance_mm,
    stretches: stretches.to_revisit(survey.stakes, max_gap),
    off_design: survey.stakes.filter(stake => stake.status == :off_design),
  }
}
