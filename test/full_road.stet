// Puts stakes right on roads that have 200,000 records, until they have 400,000.
import json { Json }
import web
import ./driver { read, sign_up, start, stop, verify }
import ./staking { Receipt, Stake, Stakes, add_all, pull, record, right, verify_listed, wrong }

data Refusal is Json { error: Text }

fn verify_no_room(api: web.Client, road: Str, records: [Text]) {
  request = web.Request { method: "POST", body: :json(staking.body_of(records)) }
  :response(response) = api.send("/roads/{road}/records", request) else panic("there was no reply")
  verify(response.status == 409, "the upload is refused")
  verify(json.decode<Refusal>(response.body).error == "too_many_records", "the road is full")
}

fn correct_full_road(api: web.Client) {
  road = staking.level_road(api)
  add_all(api, road, List.filled_by(200_000, id => record(id, id * 5, "08:00", wrong)))

  corrections = [record(200_000, 0, "10:00", pull), record(200_001, 5, "10:00", right)]
  add_all(api, road, corrections)
  verify_no_room(api, road, [
    record(500_000, 10, "10:00", pull),
    record(500_001, 11, "10:00", wrong),
  ])
  expected: List<Stake> = [
    Stake { station_mm: 5, status: "good" },
    Stake { station_mm: 10, status: "revisit" },
  ]
  shown = read<Stakes>(api, "/roads/{road}/stakes?to_mm=11").stakes
  verify(shown == expected, "just the corrections were saved")

  add_all(
    api,
    road,
    List.filled_by(199_998, at => record(200_002 + at, 10 + at * 5, "10:00", wrong)),
  )
  verify_no_room(api, road, [record(400_000, 10, "10:00", wrong)])
  verify(
    staking.upload(api, road, corrections) == Receipt { added: 0, repeated: 2 },
    "a repeat is taken",
  )
  verify_listed(api, road, standing: 199_999, to_revisit: 199_998)
}

fn main() {
  server = start()
  api = sign_up()
  correct_full_road(api)
  stop(server)
}
