// Fills a road with 400,000 records and 200,000 stakes that are each set back and marked for a
// layer. Their ids and their layer's name are all control characters, which take six bytes each in
// JSON, so the replies are about as long as any can be.
import json { Json }
import web
import ./driver { new_road, read, sign_up, start, stop, verify, write }
import ./staking { Receipt, Stake, Stakes, upload, verify_listed }

const stake_count = 200_000
const upload_size = 4_000  // Any more of these records would be over an upload's 4 MiB.

data Revisits is Json { off_design: List<Stake> }
data Cut { cut_mm: Int }
data FreshPoint { fresh_across_mm: Int }
data Fresh { fresh_marking: Cut, point: FreshPoint }
data FreshStakes is Json { stakes: List<Fresh> }
data FreshRevisits is Json { stretches: List<FreshStakes> }
data Listed { crew: Text }
data Listing is Json { records: List<Listed> }

fn longest_name(number: Int) -> Text { "{number}".pad_start(64, 1) }

// The shoulder's edge is as far out, and each layer as low, as one can be.
fn design(layer_count: Int) -> Text {
  side = `{"lane_width_mm":1000000,"lane_slope_percent":-1000,"shoulder_width_mm":1000000,`
    + `"shoulder_slope_percent":-1000,"side_slope_percent":-1000}`
  layers = List.filled_by(layer_count, at => {
    json.object()
      .put("name", longest_name(at))
      .put("depth_mm", 10_000)
      .put("tolerance_mm", 1_000_000)
      .finish()
  })

  whole = `{"tolerance_mm":10,"profile":[{"station_mm":-10000000000,"elevation_mm":-10000000},`
    + `{"station_mm":0,"elevation_mm":-10000000}],`
    + `"sections":[{"station_mm":0,"left":SIDE,"right":SIDE}],"layers":[LAYERS]}`
  whole.replace("SIDE", side).replace("LAYERS", layers.join(","))
}

// Each place gets two records, and every one is marked wrongly.
fn records(first: Int) -> List<Text> {
  planted = `{"planted":{"revision":1,"ground_mm":-10000000,"marking":{"fill_mm":40000000},`
    + `"layer":LAYER,"point":{"name":"right_shoulder_edge","across_mm":-3000000}}}`
  action = json.decode<json.RawJson>(planted.replace("LAYER", json.quote(longest_name(15))))
  List.filled_by(upload_size, at => {
    json.object()
      .put("id", longest_name(first + at))
      .put("station_mm", -10_000_000_000 + (first + at) % stake_count)
      .put("offset_mm", -1_000_000)
      .put("recorded_at", "2026-12-01T08:00:00.000001Z")
      .put("action", action)
      .finish()
  })
}

fn fill_road(api: web.Client, road: Str) {
  write(api, "PUT", "/roads/{road}/designs/1", design(16), 201)
  for first in 0..2 * stake_count by upload_size {
    verify(upload(api, road, records(first)).added == upload_size, "every record is added")
  }

  verify(
    upload(api, road, records(0)) == Receipt { added: 0, repeated: upload_size },
    "a repeat is taken",
  )
}

// The exact cut is 20,010,000. The distance stays exact, since a planting can't take 3,000,007.
fn verify_rounded(api: web.Client, road: Str) {
  fresh = Fresh {
    fresh_marking: Cut { cut_mm: 20_010_003 },
    point: FreshPoint { fresh_across_mm: 3_000_000 },
  }

  expected = FreshStakes { stakes: List.filled(stake_count, fresh) }
  verify(
    read<FreshStakes>(api, "/roads/{road}/stakes?round_mm=17") == expected,
    "every stake is rounded",
  )
  listed = read<FreshRevisits>(api, "/roads/{road}/revisits?round_mm=17")
  verify(listed.stretches == [expected], "every stake to revisit is rounded")
}

fn main() {
  server = start()
  api = sign_up()
  road = new_road(api)
  fill_road(api, road)
  verify_listed(api, road, standing: stake_count, to_revisit: stake_count)
  verify_rounded(api, road)
  page = read<Listing>(api, "/roads/{road}/records?limit=1000")
  verify(page.records.size == 1_000, "the records are listed")

  write(api, "PUT", "/roads/{road}/designs/2", design(15), 201)
  listed = read<Revisits>(api, "/roads/{road}/revisits")
  verify(listed.off_design.size == stake_count, "every stake has lost its layer")
  stop(server)
}
