// Joins the steps that turn a road's saved records and revisions into findings about its stakes.
import error
import json { Json }
import ./access { Viewer }
import ./design { Place, Tolerance }
import ./fetch { Span, are_saved_at, records_in }
import ./merge { Record }
import ./review { Finding }
import ./state { RecordKey, State }

// Some of a road's stakes, and the revision that they were compared with.
pub data Survey is Json { revision: Int, tolerance_mm: Tolerance, stakes: List<Finding> }

// Whether this shows just the stakes that stand at the places asked for, going by all that the
// store holds for the road, each compared with the right revisions.
pub spec fn Survey.is_right(
  self,
  state: State,
  viewer: Viewer,
  is_asked: fn(Place) -> Bool,
) -> Bool {
  @is_current(state, viewer)
    and @is_in_order()
    and (every finding in @stakes {
      is_asked(finding.place())
        and viewer.saved_record(state, (viewer.road_id(), finding.crew, finding.record_id))
          is some(record)
        and viewer.is_latest_saved(state, record)
        and is_finding_of(finding, record, state, viewer)
    })
    and every key: RecordKey {
      if viewer.saved_record(state, key) is some(record)
          and record.visit.action is :planted(_)
          and is_asked(record.visit.place)
          and viewer.is_latest_saved(state, record) {
        any finding in @stakes { finding.place() == record.visit.place }
      }
    }
}

spec fn Survey.is_current(self, state: State, viewer: Viewer) -> Bool {
  @revision == state.revision_count(viewer.road_id())
    and viewer.current_design(state)?.tolerance_mm == @tolerance_mm
}

// So no place is shown twice.
pub spec fn Survey.is_in_order(self) -> Bool {
  every at in 1..@stakes.size {
    merge.comes_before(@stakes[at - 1].place(), @stakes[at].place())
  }
}

// Whether the finding compares this record's stake with the revision that it was staked from, and
// with the current one.
spec fn is_finding_of(finding: Finding, record: Record, state: State, viewer: Viewer) -> Bool {
  record.stake() is some(stake)
    and finding.shows(stake)
    and viewer.saved_design(state, stake.planting.revision) is some(staked)
    and review.is_height_for(stake, staked, finding.staked_height_mm)
    and viewer.current_design(state) is some(current)
    and review.is_height_for(stake, current, finding.current_height_mm)
    and finding.is_judged_rightly(current)
}

// The same as `is_right`, going by these records alone.
spec fn Survey.is_of(self, records: [Record], state: State, viewer: Viewer) -> Bool {
  @is_current(state, viewer)
    and @is_in_order()
    and (every finding in @stakes {
      any record in records {
        merge.is_latest(record, records) and is_finding_of(finding, record, state, viewer)
      }
    })
    and every record in records {
      if record.visit.action is :planted(_) and merge.is_latest(record, records) {
        any finding in @stakes { finding.place() == record.visit.place }
      }
    }
}

// `records` has to have every record at each of its places, or a superseded one could be shown.
fn survey(state: State, viewer: Viewer, records: [Record]) -> Survey {
  claim succeeds == (viewer.current_design(state) is not none)
  claim if succeeds { result.is_of(records, state, viewer) }

  revision = state.current_revision(viewer.road_id())
  current = viewer.read_revision(state, revision, saved => saved.design)
    else fail error.conflict("the road has no design yet", code: "no_design")

  stakes = merge.standing_stakes(records).map(stake => {
    staked = viewer.read_revision(
      state,
      stake.planting.revision,
      saved => review.height_for(stake, saved.design),
    )
    review.assess(stake, staked else panic("a record names a published revision"), current)
  })

  Survey { revision, tolerance_mm: current.tolerance_mm, stakes }
}

pub fn survey_places(
  state: State,
  viewer: Viewer,
  places: Set<Place>,
  records: [Record],
) -> Survey {
  proved require are_saved_at(records, state, viewer, place => places.has(place))
  claim succeeds == (viewer.current_design(state) is not none)
  claim if succeeds { result.is_right(state, viewer, place => places.has(place)) }

  found = survey(state, viewer, records)
  proof saved_records_suffice(found, records, state, viewer, place => places.has(place))
  found
}

pub fn survey_span(state: State, viewer: Viewer, span: Span) -> Survey {
  claim succeeds == (span.from_mm <= span.to_mm and viewer.current_design(state) is not none)
  claim if succeeds { result.is_in_order() }
  claim if succeeds and span == Span {} { result.is_right(state, viewer, _ => true) }

  // For part of a road, it's only tested that `records_in` finds the right records.
  claim if succeeds
      and are_saved_at(records_in(state, viewer, span), state, viewer, place => span.has(place)) {
    result.is_right(state, viewer, place => span.has(place))
  }

  // An empty answer would look like a stretch with nothing wrong.
  if span.from_mm > span.to_mm {
    fail error.with_field(error.bad_request("can't be less than from_mm"), "to_mm")
  }

  records = records_in(state, viewer, span)
  found = survey(state, viewer, records)
  proof saved_records_suffice(found, records, state, viewer, place => span.has(place))
  found
}

proof fn saved_records_suffice(
  found: Survey,
  records: [Record],
  state: State,
  viewer: Viewer,
  is_asked: fn(Place) -> Bool,
) {
  require found.is_of(records, state, viewer)
  claim if are_saved_at(records, state, viewer, is_asked) {
    found.is_right(state, viewer, is_asked)
  }

  if are_saved_at(records, state, viewer, is_asked) {
    prove every record in records {
      merge.is_latest(record, records) == viewer.is_latest_saved(state, record)
    }
  }
}
