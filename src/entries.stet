// A record as it's sent and shown, in JSON.
import json { Json }
import ./design { Place }
import ./merge { Action, Record, Visit }
import ./units { Offset, Station }

pub type RecordId = Text where 1 <= it.size <= 64, "must be 1 to 64 bytes"

pub data Entry is Json {
  id: RecordId,
  station_mm: Station,
  offset_mm: Offset,
  recorded_at: Moment,
  action: Action,
}

pub fn Entry.of(take id: Text, take visit: Visit) -> Entry {
  Visit { place: Place { station_mm, offset_mm }, recorded_at, action } = visit
  Entry { id, station_mm, offset_mm, recorded_at, action }
}

pub fn Entry.visit(self) -> Visit {
  place = Place { station_mm: @station_mm, offset_mm: @offset_mm }
  Visit { place, recorded_at: @recorded_at, action: @action }
}

pub spec fn Entry.is_sent_as(self, record: Record, crew: Str) -> Bool {
  record.crew == crew
    and record.id == @id
    and record.visit.place == Place { station_mm: @station_mm, offset_mm: @offset_mm }
    and record.visit.recorded_at == @recorded_at
    and record.visit.action == @action
}
