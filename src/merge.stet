// Merges crews' records into the stakes that are in the ground now. A stake is known by its place,
// and the latest record there says what it is, whenever that record was uploaded.
import json { Json }
import ./design { Place }
import ./marking { Marking }
import ./sections { PointName }
import ./units { Across, Elevation }

// A point of the road, and the distance to it that's written on a stake.
pub data Point { name: PointName, across_mm: Across }

// `revision` is the design that the crew worked from, and `marking` is what they really wrote. It
// leads to `layer` at `point`, which default to the finished surface at the stake itself.
pub data Planting {
  revision: Int,
  ground_mm: Elevation,
  marking: Marking,
  layer: Text? = none,
  point: Point? = none,
}

// Marking a stake afresh counts as planting it again.
pub type Action = planted(Planting) | pulled
pub Action is Json

// What a crew did at one place. `recorded_at` is by their own clock.
pub data Visit { place: Place, recorded_at: Moment, action: Action }

// A crew chooses its records' ids offline, so an id is only unique within that crew.
pub data Record { crew: Text, id: Text, visit: Visit }

// Whether no two different records have the same crew and id. The store keeps them under those.
pub spec fn have_distinct_keys(records: [Record]) -> Bool {
  every a in records {
    every b in records {
      if a.crew == b.crew and a.id == b.id { a == b }
    }
  }
}

// If two records were made at the same instant, a planting wins, so that no stake in the ground
// goes unchecked. Any other tie is settled by the records' names, which don't depend on the upload.
pub fn Record.supersedes(self, other: Record) -> Bool {
  claim if @visit.recorded_at > other.visit.recorded_at { result }
  claim if @visit.recorded_at < other.visit.recorded_at { not result }
  claim if @visit.recorded_at == other.visit.recorded_at {
    result == match (@visit.action, other.visit.action) {
      (:planted(_), :pulled) => true
      (:pulled, :planted(_)) => false
      else => if @crew == other.crew { @id > other.id } else { @crew > other.crew }
    }
  }

  (@visit.recorded_at, @visit.action is :planted(_), @crew[..], @id[..])
    > (other.visit.recorded_at, other.visit.action is :planted(_), other.crew[..], other.id[..])
}

// Of two records with different names, just one wins, so a tie is never left to the upload.
pub proof fn one_record_wins(a: Record, b: Record) {
  claim if a.crew != b.crew or a.id != b.id { a.supersedes(b) != b.supersedes(a) }
}

// Whether no other record at this one's place supersedes it.
pub spec fn is_latest(record: Record, records: [Record]) -> Bool {
  every other in records {
    if other.visit.place == record.visit.place { not other.supersedes(record) }
  }
}

pub fn latest_by_place(records: [Record]) -> Map<Place, Record> {
  claim every place, kept in result { kept.visit.place == place and records.has(kept) }
  claim every record in records {
    result.get(record.visit.place) is some(kept) and not record.supersedes(kept)
  }

  var latest = Map<Place, Record>()
  for record in records {
    if latest.get(record.visit.place) is some(kept) and not record.supersedes(kept) { continue }
    latest[record.visit.place] = record
  }

  latest
}

// A stake that's in the ground, with the record that says so.
pub data Stake {
  place: Place,
  crew: Text,
  record_id: Text,
  recorded_at: Moment,
  planting: Planting,
}

pub spec fn Stake.is_from(self, record: Record) -> Bool {
  @place == record.visit.place
    and @crew == record.crew
    and @record_id == record.id
    and @recorded_at == record.visit.recorded_at
    and record.visit.action == :planted(@planting)
}

pub fn Record.stake(self) -> Stake? {
  claim match result {
    some(stake) => stake.is_from(self)
    none => @visit.action is :pulled
  }

  :planted(planting) = @visit.action else return none
  Stake {
    place: @visit.place,
    crew: @crew,
    record_id: @id,
    recorded_at: @visit.recorded_at,
    planting,
  }
}

pub spec fn comes_before(a: Place, b: Place) -> Bool {
  a.station_mm < b.station_mm or (a.station_mm == b.station_mm and a.offset_mm < b.offset_mm)
}

// Returns the stakes in order along the road, and from left to right at each station.
pub fn standing_stakes(records: [Record]) -> List<Stake> {
  // Each stake is just as the latest record at its place has it.
  claim every stake in result {
    any record in records { record.stake() == stake and is_latest(record, records) }
  }

  // No stake is forgotten: a planting that nothing supersedes leaves a stake at its place.
  claim every record in records {
    if record.visit.action is :planted(_) and is_latest(record, records) {
      any stake in result { stake.place == record.visit.place }
    }
  }

  claim every at in 1..result.size { comes_before(result[at - 1].place, result[at].place) }

  latest = latest_by_place(records).values()
  prove every i in 0..latest.size {
    every j in 0..i { latest[j].visit.place != latest[i].visit.place }
  }

  stakes = latest.filter_map(record => record.stake())
  prove every i in 0..stakes.size {
    every j in 0..i { stakes[j].place != stakes[i].place }
  }

  stakes.sorted_by(stake => (stake.place.station_mm, stake.place.offset_mm))
}

// The order of the records makes no difference, and nor does a repeat of one.
pub proof fn order_makes_no_difference(records: [Record], reordered: [Record]) {
  require every record in records { reordered.has(record) }
  require every record in reordered { records.has(record) }
  require have_distinct_keys(records)
  claim standing_stakes(records) == standing_stakes(reordered)

  if standing_stakes(records) returns first and standing_stakes(reordered) returns second {
    prove every stake in first { second.has(stake) }
    prove every stake in second { first.has(stake) }
    same_members_sorted(first, second, (a, b) => comes_before(a.place, b.place))
  }
}
