// Puts stakes right on roads that have 200,000 records, until they have 400,000.
import web
import ./driver { read, sign_up, start, stop, verify }
import ./staking {
  Stakes, add_all, designed_road, record, right, verify_listed, verify_no_room, verify_repeat,
  wrong,
}

fn correct_full_road(api: web.Client) {
  road = designed_road(api)
  add_all(api, road, List.filled_by(200_000, id => record(id, id * 5, "08:00", wrong)))

  corrections = [record(200_000, 0, "10:00", :pulled), record(200_001, 5, "10:00", right)]
  add_all(api, road, corrections)
  verify_no_room(api, road, [
    record(500_000, 10, "10:00", :pulled),
    record(500_001, 11, "10:00", wrong),
  ])
  shown = read<Stakes>(api, "/roads/{road}/stakes?to_mm=11").stakes
  verdicts = shown.map(stake => (stake.station_mm, stake.status))
  verify(verdicts == [(5, "good"), (10, "revisit")], "just the corrections were saved")

  add_all(
    api,
    road,
    List.filled_by(199_998, at => record(200_002 + at, 10 + at * 5, "10:00", wrong)),
  )
  verify_no_room(api, road, [record(400_000, 10, "10:00", wrong)])
  verify_repeat(api, road, corrections)
  verify_listed(api, road, standing: 199_999, to_revisit: 199_998)
}

fn main() {
  server = start()
  api = sign_up()
  correct_full_road(api)
  stop(server)
}
