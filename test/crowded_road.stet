// Crowds 400,000 records onto 40 places. An upload reads every record at its places, so the last
// one here, which pulls all of the stakes, is as costly as one can be.
import exec
import ./driver { sign_up, start, verify }
import ./staking { add_all, level_road, pull, record, upload_size, verify_listed, wrong }

const places = 40
const plantings = 400_000 - places

fn main() {
  server = start()
  api = sign_up()
  road = level_road(api)

  // Each of these uploads has just one place, which keeps it quick.
  add_all(
    api,
    road,
    List.filled_by(plantings, id => record(id, id / upload_size % places, "08:00", wrong)),
  )
  verify_listed(api, road, standing: places, to_revisit: places)

  add_all(api, road, List.filled_by(places, at => record(plantings + at, at, "10:00", pull)))
  verify_listed(api, road, standing: 0, to_revisit: 0)
  verify(exec.stop(server, :term, 20s) is :exited(0), "the server stops cleanly")
}
