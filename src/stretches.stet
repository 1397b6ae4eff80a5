// Groups the stakes to revisit into continuous stretches of road.
import json { Json }
import ./review { Finding }
import ./units { Station }

pub type Gap = Int where it >= 0

// From the station of its first stake to that of its last.
pub data Stretch is Json { from_mm: Station, to_mm: Station, stakes: List<Finding> }

spec fn Stretch.is_continuous(self, max_gap: Int) -> Bool {
  @stakes.size > 0
    and @from_mm == @stakes[0].station_mm
    and @to_mm == @stakes[@stakes.size - 1].station_mm
    and every at in 1..@stakes.size {
      0 <= @stakes[at].station_mm - @stakes[at - 1].station_mm <= max_gap
    }
}

pub fn to_revisit(findings: [Finding], max_gap: Gap) -> List<Stretch> {
  // The findings have to be in order along the road. `proved require` makes the server's callers
  // prove that, but never runs. `require` also stops a test that gets it wrong, which no proof
  // covers.
  require every at in 1..findings.size { findings[at - 1].station_mm <= findings[at].station_mm }
  proved require every at in 1..findings.size {
    findings[at - 1].station_mm <= findings[at].station_mm
  }

  // The stretches hold each wrong stake once, in order, and no other stake.
  claim result.flat_map(stretch => stretch.stakes)
    == findings.filter(finding => finding.status == :revisit)

  // No stretch should have been split, and no two should have been joined.
  claim every stretch in result { stretch.is_continuous(max_gap) }
  claim every at in 1..result.size { result[at].from_mm - result[at - 1].to_mm > max_gap }

  var stretches = List<Stretch>()
  for done, finding in findings {
    invariant stretches.flat_map(stretch => stretch.stakes)
      == findings[..done].filter(seen => seen.status == :revisit)
    invariant every stretch in stretches { stretch.is_continuous(max_gap) }
    invariant if stretches.last() is some(last) {
      done > 0 and last.to_mm <= findings[done - 1].station_mm
    }

    if finding.status != :revisit { continue }
    station = finding.station_mm
    if stretches.last() is some(last) and station - last.to_mm <= max_gap {
      edit open = stretches[stretches.size - 1]
      open.to_mm = station
      open.stakes.push(finding)
    } else {
      stretches.push(Stretch { from_mm: station, to_mm: station, stakes: [finding] })
    }
  }

  stretches
}
