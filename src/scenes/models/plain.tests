// A plain model of which stakes are to be revisited. It's written from the spec's words, for a
// level road with a spot every 25 m.
import json
import server/scenarios
import /src/main { with_server }
import /src/scenes/helpers/drawings { level }
import /src/scenes/helpers/sent_records { Marking, planting, pull }
import /src/scenes/helpers/sites { designed_site }

// These ranges are small, so that visits share places and errors land on the tolerance.
type Spot = Int where 0 <= it <= 4
type Minute = Int where 0 <= it <= 59
type Small = Int where -12 <= it <= 12
type Step = revise(Small) | plant(Spot, Minute, Small, Small) | pull(Spot, Minute)

// What the model remembers of a place. `rise` is the written fill, or the cut if it's negative.
data Known { minute: Int, is_standing: Bool, ground: Int = 0, rise: Int = 0 }

test "the server lists what a plain model does" (steps: List<Step>) with scenarios {
  set_time_limit(120s)
  with_server(() => {
    site = designed_site(level(0))
    var elevation = 0, revision = 1, known = Map<Int, Known>()
    for at, step in steps {
      (spot, visit) = match step {
        :revise(height) => {
          elevation = height
          revision += 1
          expect site.publish(revision, level(elevation)).status() == 201
          continue
        }
        :plant(where_at, minute, ground, rise) =>
          (where_at, Known { minute, is_standing: true, ground, rise })
        :pull(where_at, minute) => (where_at, Known { minute, is_standing: false })
      }

      marking: Marking = if visit.rise < 0 { :cut(-visit.rise) } else { :fill(visit.rise) }
      id = at.zero_pad(6)
      record = if visit.is_standing {
        planting(id, visit.ground, marking, revision: 1 + at % revision)
      } else {
        pull(id)
      }

      sent = record.placed_at(spot * 25_000).made_at("08:{visit.minute.zero_pad(2)}")
      expect site.upload([sent]).status() == 200

      is_stale = known.get(spot) is some(kept)
        and (kept.minute > visit.minute
          or (kept.minute == visit.minute and kept.is_standing and not visit.is_standing))
      if not is_stale { known[spot] = visit }
    }

    // Each stretch is a list of its stakes' stations and ground heights.
    var expected = List<List<(Int, Int)>>(), last_wrong = -9
    for spot in 0..=4 {
      stake = known.get(spot) else continue
      if not stake.is_standing or (stake.rise - (elevation - stake.ground)).abs() <= 10 { continue }
      if spot - last_wrong > 2 { expected.push([]) }
      expected[expected.size - 1].push((spot * 25_000, stake.ground))
      last_wrong = spot
    }

    listed = json.parse(site.crew.get("{site.path}/revisits").body)
    actual = listed.at("stretches").items().map(stretch => {
      stretch.at("stakes")
        .items()
        .map(stake => (stake.at("station_mm").int(), stake.at("ground_mm").int()))
    })

    expect actual == expected
  })
}
