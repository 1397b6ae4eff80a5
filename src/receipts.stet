// The reply to an upload: what it added, its warnings, and the stakes now at its places.
import format
import json { Json }
import ./access { Viewer }
import ./design { Place }
import ./fetch
import ./merge { Record }
import ./state { State }
import ./surveys { Survey }
import ./warnings { Warning }

pub data Receipt is Json {
  added: Int,
  repeated: Int,
  warnings: List<Warning>,
  survey: format.Flat<Survey>,
}

// Judges an upload once the whole of it is saved.
pub fn receipt_for(state: State, viewer: Viewer, sent: [Record], added: Int) -> Receipt {
  proved require every record in sent { viewer.has_saved(state, record) }
  claim succeeds == (viewer.current_design(state) is not none)
  claim if succeeds {
    result.survey.value.is_right(state, viewer, place => places_of(sent).has(place))
      and result.warnings
        == warnings.all_due(sent, fetch.records_at(state, viewer, places_of(sent)))
  }

  // No record vanishes without a word, going by all that the store holds.
  claim if succeeds {
    every at in 0..sent.size {
      warnings.is_accounted_for(
        sent,
        at,
        result.warnings,
        own => viewer.is_latest_saved(state, own),
      )
    }
  }

  places = places_of(sent)
  saved = fetch.records_at(state, viewer, places)
  Receipt {
    added,
    repeated: sent.size - added,
    warnings: warnings.for_upload(sent, saved),
    survey: format.Flat { value: surveys.survey_places(state, viewer, places, saved) },
  }
}

fn places_of(records: [Record]) -> Set<Place> {
  claim every place: Place {
    result.has(place) == any record in records { record.visit.place == place }
  }

  Set.of(records.map(record => record.visit.place))
}
