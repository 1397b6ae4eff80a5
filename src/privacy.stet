// Proves that someone who isn't on a road's team learns nothing by reading it, not even that it
// exists. Nothing calls this code.
import error
import server/http { SignedIn }
import ./fetch { Span }
import ./records { Paging }
import ./revisions
import ./roads
import ./stakes
import ./state { State }

// What each GET under /roads/:road reads. Add a case for each new one. The revisits are made from
// the stakes.
pub type Get = team | designs | design(Int) | records(Paging) | stakes(Span)

// Returns none if the caller is shown anything.
fn refusal_of(state: State, caller: SignedIn<Text>, road: Str, get: Get) -> error.Error? {
  {
    match get {
      :team => { _ = roads.team_for(state, caller, road) }
      :designs => { _ = revisions.summaries_for(state, caller, road) }
      :design(revision) => { _ = revisions.drawing_for(state, caller, road, revision) }
      :records(paging) => { _ = records.page_for(state, caller, road, paging) }
      :stakes(span) => { _ = stakes.survey_for(state, caller, road, span) }
    }
  } catch refusal {
    return refusal
  }

  none
}

// A stranger gets the same refusal from any two stores, of which one may have no such road.
pub fn stranger_learns_nothing(
  state: State,
  other_state: State,
  caller: SignedIn<Text>,
  road: Str,
  get: Get,
) -> ProofOnly<Bool> fails nothing {
  claim if not state.is_on_team(road, caller.id) and not other_state.is_on_team(road, caller.id) {
    result
  }

  refusal = refusal_of(state, caller, road, get)
  other_refusal = refusal_of(other_state, caller, road, get)
  proof_only(refusal is not none and identical(refusal, other_refusal))
}
