// Crowds 400,000 records onto 40 places. An upload reads every record at its places, so the last
// one here, which pulls all of the stakes, is as costly as one can be.
import web
import ./driver { sign_up, start, stop }
import ./staking {
  Action, Design, Layer, Planting, Point, add_all, designed_road, record, upload_size,
  verify_listed, wrong,
}

const places = 40
const plantings = 400_000 - places

fn crowd_and_pull(api: web.Client, road: Str, planted: Action) {
  // Each of these uploads has just one place, which keeps it quick.
  add_all(
    api,
    road,
    List.filled_by(plantings, id => record(id, id / upload_size % places, "08:00", planted)),
  )
  verify_listed(api, road, standing: places, to_revisit: places)

  add_all(api, road, List.filled_by(places, at => record(plantings + at, at, "10:00", :pulled)))
  verify_listed(api, road, standing: 0, to_revisit: 0)
}

fn main() {
  server = start()
  api = sign_up()
  crowd_and_pull(api, designed_road(api), wrong)

  // A record is at its largest with a point and the longest name for its layer.
  name = "a".repeat(64)
  edge = Point { name: "right_lane_edge", across_mm: 3_500 }
  set_back = Planting { marking: :fill(1_500), layer: name, point: edge }
  crowd_and_pull(api, designed_road(api, Design { layers: [Layer { name }] }), :planted(set_back))
  stop(server)
}
