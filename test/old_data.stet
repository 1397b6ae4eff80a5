// Opens data from before there were layers and points. This isn't a scene, since a scene can't
// check a real password's hash.
import io
import json { Json }
import ./driver { kill_and_restart, log_in, read, start, stop, verify, write }
import ./staking {
  Action, Design, Layer, Planting, Point, Record, Stakes, add_all, publish, verify_repeat,
}

// The last build without layers wrote this, and the journal's padding was cut off. It has a made-up
// member and one road, with the default `Design` and `old_records`.
const old_files = embed "data_before_layers/"

data Road { id: Text }
data Roads is Json { roads: List<Road> }

fn nth_record(number: Int, action: Action) -> Record {
  Record { id: "{number}", station_mm: number * 20_000, offset_mm: 8_000, action }
}

fn old_records() -> List<Record> {
  [
    nth_record(1, :planted(Planting { marking: :fill(130) })),
    nth_record(2, :planted(Planting { marking: :fill(131) })),
    nth_record(3, :pulled),
  ]
}

fn main() {
  io.make_folders("data")
  for (name, bytes) in old_files { io.save("data/{name}", bytes) }

  var server = start()
  api = log_in("mia password")
  road = read<Roads>(api, "/roads").roads[0].id
  publish(api, road, 1, Design {}, status: 200)
  publish(api, road, 1, Design { layers: [] }, status: 200)
  verify_repeat(api, road, old_records())

  publish(api, road, 2, Design { layers: [Layer { name: "subgrade" }] })
  edge = Point { name: "right_shoulder_edge", across_mm: -3_000 }
  set_back = Planting { revision: 2, marking: :fill(420), layer: "subgrade", point: edge }
  add_all(api, road, [nth_record(4, :planted(set_back))])

  server = kill_and_restart(server)
  shown = read<Stakes>(api, "/roads/{road}/stakes").stakes
  verdicts = shown.map(stake => (stake.error_mm, stake.tolerance_mm, stake.status, stake.layer))
  verify(
    verdicts == [(10, 10, "good", none), (11, 10, "revisit", none), (0, 30, "good", "subgrade")],
    "the old stakes are still judged by the finished surface",
  )

  passwords = `{"old_password":"mia password","new_password":"another long password"}`
  write(api, "POST", "/password", passwords, 200)
  server = kill_and_restart(server)
  write(api, "POST", "/roads", `{"name":"B2"}`, 401)
  write(api, "POST", "/login", `{"name":"mia","password":"mia password"}`, 401)
  kept = read<Roads>(log_in("another long password"), "/roads").roads
  verify(kept == [Road { id: road }], "an old member can change their password, and keeps the road")
  stop(server)
}
