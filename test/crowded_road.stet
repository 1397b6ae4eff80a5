// Crowds 400,000 records onto 40 places. An upload reads every record at its places, so the last
// one here, which pulls all of the stakes, is as costly as one can be.
import web
import ./driver { sign_up, start, stop }
import ./staking { add_all, level_road, pull, record, upload_size, verify_listed, wrong }

const places = 40
const plantings = 400_000 - places

fn crowd_and_pull(api: web.Client, road: Str, planted: Str) {
  // Each of these uploads has just one place, which keeps it quick.
  add_all(
    api,
    road,
    List.filled_by(plantings, id => record(id, id / upload_size % places, "08:00", planted)),
  )
  verify_listed(api, road, standing: places, to_revisit: places)

  add_all(api, road, List.filled_by(places, at => record(plantings + at, at, "10:00", pull)))
  verify_listed(api, road, standing: 0, to_revisit: 0)
}

fn main() {
  server = start()
  api = sign_up()
  crowd_and_pull(api, level_road(api), wrong)

  // A record is at its largest with a point and the longest name for its layer.
  name = "a".repeat(64)
  layers = `[{"name":"NAME","depth_mm":450,"tolerance_mm":30}]`
  set_back = `{"planted":{"revision":1,"ground_mm":99000,"marking":{"fill_mm":1500},`
    + `"layer":"NAME","point":{"name":"right_lane_edge","across_mm":3500}}}`
  crowd_and_pull(api, level_road(api, layers.replace("NAME", name)), set_back.replace("NAME", name))
  stop(server)
}
