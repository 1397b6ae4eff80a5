// Compares what's written on a stake with the current design.
import json { Json }
import ./design { Design, Place, Tolerance }
import ./marking { Marking }
import ./merge { Stake }
import ./units { Elevation, Height, Offset, Station }

pub type Status = good | revisit | off_design

// A stake as callers are shown it. A height is none where that revision doesn't reach the stake, or
// lacks its layer.
pub data Finding {
  station_mm: Station,
  offset_mm: Offset,
  crew: Text,
  record_id: Text,
  recorded_at: Moment,
  ground_mm: Elevation,
  written_marking: Marking,
  staked_revision: Int,
  staked_height_mm: Height?,
  current_height_mm: Height?,
  fresh_marking: Marking?,
  error_mm: Int?,
  status: Status,
  layer: Text?,
  tolerance_mm: Tolerance?,
}

pub Finding is Json { writes_null = true }

pub spec fn Finding.place(self) -> Place {
  Place { station_mm: @station_mm, offset_mm: @offset_mm }
}

// What the crew reported is shown unchanged, whatever the design is.
pub spec fn Finding.shows(self, stake: Stake) -> Bool {
  @station_mm == stake.place.station_mm
    and @offset_mm == stake.place.offset_mm
    and @crew == stake.crew
    and @record_id == stake.record_id
    and @recorded_at == stake.recorded_at
    and @ground_mm == stake.planting.ground_mm
    and @written_marking == stake.planting.marking
    and @staked_revision == stake.planting.revision
    and @layer == stake.planting.layer
}

// The status, the error and the fresh marking follow from the current height.
pub spec fn Finding.is_judged_rightly(self, current: Design) -> Bool {
  height = @current_height_mm
    else return @status == :off_design
      and @fresh_marking is none
      and @error_mm is none
      and @tolerance_mm is none

  tolerance = current.tolerance_of(@layer) else return false
  built = @written_marking.leads_to(@ground_mm)
  is_wrong = built > height + tolerance or built < height - tolerance
  @status == (if is_wrong { Status.revisit } else { Status.good })
    and @tolerance_mm == tolerance
    and @error_mm is some(error)
    and error == built - height
    and @fresh_marking is some(fresh)
    and fresh.leads_to(@ground_mm) == height
}

// `staked_height` is the height under the revision that the crew worked from. It's only shown, so
// that they can tell a changed design from a slip of the pen.
pub fn assess(stake: Stake, staked_height: Height?, current: Design) -> Finding {
  claim result.shows(stake)
  claim result.staked_height_mm == staked_height
  claim result.current_height_mm == current.height_mm(stake.place, stake.planting.layer)
  claim current.has_height(stake.place, stake.planting.layer, none, result.current_height_mm)
  claim result.is_judged_rightly(current)

  planting = stake.planting
  height = current.height_mm(stake.place, planting.layer)
  tolerance_mm = if height is none { none } else { current.tolerance_of(planting.layer) }
  error_mm = height.map(design => planting.marking.error_mm(planting.ground_mm, design))
  Finding {
    station_mm: stake.place.station_mm,
    offset_mm: stake.place.offset_mm,
    crew: stake.crew,
    record_id: stake.record_id,
    recorded_at: stake.recorded_at,
    ground_mm: planting.ground_mm,
    written_marking: planting.marking,
    staked_revision: planting.revision,
    staked_height_mm: staked_height,
    current_height_mm: height,
    fresh_marking: height.map(design => Marking.between(planting.ground_mm, design)),
    error_mm,
    status: match (error_mm, tolerance_mm) {
      (some(error), some(tolerance)) => if error.abs() > tolerance { :revisit } else { :good }
      else => :off_design
    },
    layer: planting.layer,
    tolerance_mm,
  }
}

// A crew that writes the fresh marking isn't sent back to that stake while the design stands.
pub proof fn fresh_marking_is_good(before: Stake, after: Stake, current: Design) {
  require after.place == before.place and after.planting.ground_mm == before.planting.ground_mm
  require after.planting.layer == before.planting.layer

  claim if assess(before, none, current).fresh_marking == after.planting.marking {
    assess(after, none, current).status == :good
  }
}
