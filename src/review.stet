// Compares what's written on a stake with the current design.
import json { Json }
import ./design { Design, Place, Tolerance }
import ./marking { Marking }
import ./merge { Point, Stake }
import ./sections { PointName }
import ./units { Across, Elevation, Height, Offset, Station }

pub type Status = good | revisit | off_design

// The point that a stake is marked for. It has no fresh distance if the stake is off the design.
pub data PointFinding {
  name: PointName,
  written_across_mm: Across,
  fresh_across_mm: Across?,
  across_error_mm: Int?,
}

pub PointFinding is Json { writes_null = true }

// A stake as callers are shown it. A height is none where that revision doesn't reach the stake, or
// lacks its layer.
pub data Finding {
  station_mm: Station,
  offset_mm: Offset,
  crew: Text,
  record_id: Text,
  recorded_at: Moment,
  ground_mm: Elevation,
  written_marking: Marking,
  staked_revision: Int,
  staked_height_mm: Height?,
  current_height_mm: Height?,
  fresh_marking: Marking?,
  error_mm: Int?,
  status: Status,
  layer: Text?,
  tolerance_mm: Tolerance?,
  point: PointFinding?,
}

pub Finding is Json { writes_null = true }

pub spec fn Finding.place(self) -> Place {
  Place { station_mm: @station_mm, offset_mm: @offset_mm }
}

// What the crew reported is shown unchanged, whatever the design is.
pub spec fn Finding.shows(self, stake: Stake) -> Bool {
  @station_mm == stake.place.station_mm
    and @offset_mm == stake.place.offset_mm
    and @crew == stake.crew
    and @record_id == stake.record_id
    and @recorded_at == stake.recorded_at
    and @ground_mm == stake.planting.ground_mm
    and @written_marking == stake.planting.marking
    and @staked_revision == stake.planting.revision
    and @layer == stake.planting.layer
    and @point?.name == stake.planting.point?.name
    and @point?.written_across_mm == stake.planting.point?.across_mm
}

// The status, the errors and what's to be written afresh follow from the current height and design.
pub spec fn Finding.is_judged_rightly(self, current: Design) -> Bool {
  height = @current_height_mm
    else return @status == :off_design
      and @fresh_marking is none
      and @error_mm is none
      and @tolerance_mm is none
      and @point?.fresh_across_mm is none
      and @point?.across_error_mm is none

  tolerance = current.tolerance_of(@layer) else return false
  built = @written_marking.leads_to(@ground_mm)
  is_wrong = built > height + tolerance
    or built < height - tolerance
    or (@point?.across_error_mm is some(miss) and (miss > tolerance or miss < -tolerance))
  @status == (if is_wrong { Status.revisit } else { Status.good })
    and @tolerance_mm == tolerance
    and @error_mm is some(error)
    and error == built - height
    and @fresh_marking is some(fresh)
    and fresh.leads_to(@ground_mm) == height
    and if @point is some(point) { point.is_measured_rightly(@place(), current) }
}

spec fn PointFinding.is_measured_rightly(self, place: Place, current: Design) -> Bool {
  @fresh_across_mm is some(fresh)
    and current.has_point_at(place, @name, fresh)
    and @across_error_mm is some(error)
    and error == @written_across_mm - fresh
}

// Whether this is the height that the design has for the stake's point and layer.
pub spec fn is_height_for(stake: Stake, design: Design, height: Height?) -> Bool {
  design.has_height(stake.place, stake.planting.layer, stake.planting.point?.name, height)
}

pub fn height_for(stake: Stake, design: Design) -> Height? {
  claim is_height_for(stake, design, result)

  design.height_mm(stake.place, stake.planting.layer, stake.planting.point?.name)
}

// `staked_height` is the height under the revision that the crew worked from. It's only shown, so
// that they can tell a changed design from a slip of the pen.
pub fn assess(stake: Stake, staked_height: Height?, current: Design) -> Finding {
  claim result.shows(stake)
  claim result.staked_height_mm == staked_height
  claim result.current_height_mm == height_for(stake, current)
  claim is_height_for(stake, current, result.current_height_mm)
  claim result.is_judged_rightly(current)

  planting = stake.planting
  height = height_for(stake, current)
  error_mm = height.map(design => planting.marking.error_mm(planting.ground_mm, design))
  tolerance_mm = if height is none { none } else { current.tolerance_of(planting.layer) }
  point = planting.point.map(written => {
    compare(written, height.map(_ => current.across_mm(stake.place, written.name)))
  })

  Finding {
    station_mm: stake.place.station_mm,
    offset_mm: stake.place.offset_mm,
    crew: stake.crew,
    record_id: stake.record_id,
    recorded_at: stake.recorded_at,
    ground_mm: planting.ground_mm,
    written_marking: planting.marking,
    staked_revision: planting.revision,
    staked_height_mm: staked_height,
    current_height_mm: height,
    fresh_marking: height.map(design => Marking.between(planting.ground_mm, design)),
    error_mm,
    status: match tolerance_mm {
      none => :off_design
      some(limit) if exceeds(error_mm, limit) or exceeds(point?.across_error_mm, limit) => :revisit
      some(_) => :good
    },
    layer: planting.layer,
    tolerance_mm,
    point,
  }
}

fn compare(written: Point, fresh_across_mm: Across?) -> PointFinding {
  PointFinding {
    name: written.name,
    written_across_mm: written.across_mm,
    fresh_across_mm,
    across_error_mm: fresh_across_mm.map(fresh => written.across_mm - fresh),
  }
}

fn exceeds(error_mm: Int?, tolerance: Tolerance) -> Bool {
  error_mm is some(error) and error.abs() > tolerance
}
