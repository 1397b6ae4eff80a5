import server/private_rows { Private }
import server/saved_state
import ./merge { Visit }
import ./state { Road, Role }

// Each road's id is next to the others in the index, or begins with one of them.
const roads: List<Text> = ["a", "a1", "a10", "b"]

// These include the ends of the ranges, and both sides of zero and of a byte's worth.
const stations: List<Int> = [-10_000_000_000, -256, -1, 0, 1, 255, 256, 10_000_000_000]
const offsets: List<Int> = [-1_000_000, 0, 1_000_000]

fn record_at(road: Str, station_mm: Int, offset_mm: Int, crew: Str) -> Record {
  place = Place { station_mm, offset_mm }
  visit = Visit { place, recorded_at: Moment.epoch(), action: :pulled }
  Record { crew, id: "{road} {station_mm} {offset_mm}", visit }
}

// Two crews' records at every place, in order along the road.
fn records_of(road: Str) -> List<Record> {
  stations.flat_map(station => {
    offsets.flat_map(offset => ["cy", "di"].map(crew => record_at(road, station, offset, crew)))
  })
}

test "a span has its own road's records from one end to the other, and no others" {
  var state = State {}
  for id in roads {
    team = Map<Text, Role>.of_pairs([("cy", :crew)])
    state.roads.put(id, Private(id, Road { name: "A1", founder: "cy", team }))
    for record in records_of(id) {
      state.records.put((id, record.crew, record.id), Private(id, record.visit))
    }
  }

  for road in roads {
    viewer = access.writer_for(state, saved_state.fake_tx("cy", Moment.epoch()), road)
    for from_mm in stations {
      for to_mm in stations {
        expect records_in(state, viewer, Span { from_mm, to_mm })
          == records_of(road).filter(record => from_mm <= record.visit.place.station_mm <= to_mm)
      }
    }
  }
}
