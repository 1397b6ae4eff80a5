// Opens data from before there were layers and points. This isn't a scene, since a scene can't
// check a real password's hash.
import io
import json { Json }
import ./driver { kill_and_restart, stop, log_in, read, start, stop, verify, write }
import ./staking { Receipt, upload }

// The last build without layers wrote this, and the journal's padding was cut off. It has a made-up
// member and one road, with `old_design` and `old_records`.
const old_files = embed "data_before_layers/"

data Road { id: Text }
data Roads is Json { roads: List<Road> }
data Stake { error_mm: Int, tolerance_mm: Int, status: Text, layer: Text? = none }
data Stakes is Json { stakes: List<Stake> }

fn old_design() -> Text {
  side = `{"lane_width_mm":3500,"lane_slope_percent":-2,"shoulder_width_mm":1500,`
    + `"shoulder_slope_percent":-4,"side_slope_percent":-25}`
  design = `{"tolerance_mm":10,"profile":[{"station_mm":0,"elevation_mm":100000},`
    + `{"station_mm":1000000,"elevation_mm":100000}],`
    + `"sections":[{"station_mm":0,"left":SIDE,"right":SIDE}]}`
  design.replace("SIDE", side)
}

fn with_layers(layers: Str) -> Text { old_design().trim_suffix("}") + `,"layers":` + layers + "}" }

fn record(id: Int, action: Str) -> Text {
  json.object()
    .put("id", "{id}")
    .put("station_mm", id * 20_000)
    .put("offset_mm", 8_000)
    .put("recorded_at", "2026-12-01T08:00:00Z")
    .put("action", json.decode<json.RawJson>(action))
    .finish()
}

fn old_records() -> List<Text> {
  [
    record(1, `{"planted":{"revision":1,"ground_mm":99000,"marking":{"fill_mm":130}}}`),
    record(2, `{"planted":{"revision":1,"ground_mm":99000,"marking":{"fill_mm":131}}}`),
    record(3, `"pulled"`),
  ]
}

fn main() {
  io.make_folders("data")
  for (name, bytes) in old_files { io.save("data/{name}", bytes) }

  var server = start()
  api = log_in("mia password")
  road = read<Roads>(api, "/roads").roads[0].id
  write(api, "PUT", "/roads/{road}/designs/1", old_design(), 200)
  write(api, "PUT", "/roads/{road}/designs/1", with_layers("[]"), 200)
  verify(upload(api, road, old_records()) == Receipt { added: 0, repeated: 3 }, "all are repeats")

  subgrade = `[{"name":"subgrade","depth_mm":450,"tolerance_mm":30}]`
  write(api, "PUT", "/roads/{road}/designs/2", with_layers(subgrade), 201)
  set_back = `{"planted":{"revision":2,"ground_mm":99000,"marking":{"fill_mm":420},`
    + `"layer":"subgrade","point":{"name":"right_shoulder_edge","across_mm":-3000}}}`
  verify(upload(api, road, [record(4, set_back)]).added == 1, "a new kind of stake is taken")

  server = kill_and_restart(server)
  expected: List<Stake> = [
    Stake { error_mm: 10, tolerance_mm: 10, status: "good" },
    Stake { error_mm: 11, tolerance_mm: 10, status: "revisit" },
    Stake { error_mm: 0, tolerance_mm: 30, status: "good", layer: "subgrade" },
  ]
  shown = read<Stakes>(api, "/roads/{road}/stakes").stakes
  verify(shown == expected, "the old stakes are still judged by the finished surface")

  passwords = `{"old_password":"mia password","new_password":"another long password"}`
  write(api, "POST", "/password", passwords, 200)
  server = kill_and_restart(server)
  write(api, "POST", "/roads", `{"name":"B2"}`, 401)
  write(api, "POST", "/login", `{"name":"mia","password":"mia password"}`, 401)
  kept = read<Roads>(log_in("another long password"), "/roads").roads
  verify(kept == [Road { id: road }], "an old member can change their password, and keeps the road")
  stop(server)
}
