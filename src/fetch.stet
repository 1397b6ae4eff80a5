// Finds a road's saved records by their places.
import server/http
import ./access { Viewer }
import ./design { Place }
import ./merge { Record }
import ./state { RecordKey, State }
import ./units { Station, max_station }

// Whether these are the road's saved records at the places asked for, all of them and no others.
pub spec fn are_saved_at(
  records: [Record],
  state: State,
  viewer: Viewer,
  is_asked: fn(Place) -> Bool,
) -> Bool {
  (every record in records {
    viewer.has_saved(state, record) and is_asked(record.visit.place)
  })
    and every key: RecordKey {
      if viewer.saved_record(state, key) is some(record) and is_asked(record.visit.place) {
        records.has(record)
      }
    }
}

pub fn records_at(state: State, viewer: Viewer, places: Set<Place>) -> List<Record> {
  claim are_saved_at(result, state, viewer, place => places.has(place))

  var records = List<Record>()
  for place in places {
    invariant are_saved_at(records, state, viewer, done => places.has(done) and not _rest.has(done))

    records.append(records_of_place(state, viewer, place))
  }

  records
}

fn records_of_place(state: State, viewer: Viewer, place: Place) -> List<Record> {
  claim are_saved_at(result, state, viewer, asked => asked == place)

  index_key = (viewer.road_id(), place.station_mm, place.offset_mm)
  var records = List<Record>()
  for row in state.records.all_with_key(it => it.place, index_key) {
    invariant every record in records {
      viewer.has_saved(state, record) and record.visit.place == place
    }

    invariant every key: RecordKey {
      if viewer.saved_record(state, key) is some(record) and record.visit.place == place {
        _rest.rows_left().has(key) or records.has(record)
      }
    }

    records.push(viewer.record(row.key(), row.value()))
  }

  records
}

// A part of the road, including both of its ends.
pub data Span is http.Query { from_mm: Station = -max_station, to_mm: Station = max_station }

pub spec fn Span.has(self, place: Place) -> Bool { @from_mm <= place.station_mm <= @to_mm }

pub fn records_in(state: State, viewer: Viewer, span: Span) -> List<Record> {
  claim if span == Span {} {
    are_saved_at(result, state, viewer, place => span.has(place))
  }

  road = viewer.road_id()
  by_place = state.records.all_by(it => it.place)

  // A proof can't follow a range of keys that begin with a text, so part of a road is only tested.
  if span != Span {} {
    rows = by_place.from((road, span.from_mm)).through((road, span.to_mm))
    return rows.map(row => viewer.record(row.key(), row.value()))
  }

  var records = List<Record>()
  for row in by_place.under(road) {
    invariant every record in records { viewer.has_saved(state, record) }
    invariant every key: RecordKey {
      if viewer.saved_record(state, key) is some(record) {
        _rest.rows_left().has(key) or records.has(record)
      }
    }

    records.push(viewer.record(row.key(), row.value()))
  }

  records
}
