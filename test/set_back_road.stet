// Fills a road with 400,000 records and 200,000 stakes that are each set back and marked for a
// layer. Their ids and their layer's name are all control characters, which take six bytes each in
// JSON, so the replies are about as long as any can be.
import json { Json }
import web
import ./driver { read, sign_up, start, stop, verify }
import ./staking {
  Design, Layer, Planting, Point, Pvi, Record, Revisits, Section, Side, Stake, Stakes, add_all,
  designed_road, publish, verify_listed, verify_repeat,
}

const stake_count = 200_000
const batch_size = 4_000  // Any more of these records would be over an upload's 4 MiB.

data Listed { crew: Text }
data Listing is Json { records: List<Listed> }

fn longest_name(number: Int) -> Text { "{number}".pad_start(64, 1) }

// The shoulder's edge is as far out, and each layer as low, as one can be.
fn design(layer_count: Int) -> Design {
  side = Side {
    lane_width_mm: 1_000_000,
    lane_slope_percent: -1_000.0,
    shoulder_width_mm: 1_000_000,
    shoulder_slope_percent: -1_000.0,
    side_slope_percent: -1_000.0,
  }

  Design {
    profile: [-10_000_000_000, 0].map(station_mm => Pvi { station_mm, elevation_mm: -10_000_000 }),
    sections: [Section { left: side, right: side }],
    layers: List.filled_by(layer_count, at => {
      Layer { name: longest_name(at), depth_mm: 10_000, tolerance_mm: 1_000_000 }
    }),
  }
}

// Each place gets two records, and every one is marked wrongly.
fn nth_record(number: Int) -> Record {
  Record {
    id: longest_name(number),
    station_mm: -10_000_000_000 + number % stake_count,
    offset_mm: -1_000_000,
    recorded_at: "2026-12-01T08:00:00.000001Z",
    action: :planted(Planting {
      ground_mm: -10_000_000,
      marking: :fill(40_000_000),
      layer: longest_name(15),
      point: Point { name: "right_shoulder_edge", across_mm: -3_000_000 },
    }),
  }
}

fn fill_road(api: web.Client, road: Str) {
  records = List.filled_by(2 * stake_count, number => nth_record(number))
  add_all(api, road, records, batch_size)
  verify_repeat(api, road, records[..batch_size])
}

// The exact cut is 20,010,000. The distance stays exact, since a planting can't take 3,000,007.
fn are_all_rounded(stakes: [Stake]) -> Bool {
  stakes.size == stake_count and stakes.all(stake => {
    stake.fresh_marking == :cut(20_010_003) and stake.point?.fresh_across_mm == 3_000_000
  })
}

fn verify_rounded(api: web.Client, road: Str) {
  stakes = read<Stakes>(api, "/roads/{road}/stakes?round_mm=17").stakes
  verify(are_all_rounded(stakes), "every stake is rounded")
  stretches = read<Revisits>(api, "/roads/{road}/revisits?round_mm=17").stretches
  verify(
    stretches.size == 1 and are_all_rounded(stretches[0].stakes),
    "every stake to revisit is rounded",
  )
}

fn main() {
  server = start()
  api = sign_up()
  road = designed_road(api, design(16))
  fill_road(api, road)
  verify_listed(api, road, standing: stake_count, to_revisit: stake_count)
  verify_rounded(api, road)
  page = read<Listing>(api, "/roads/{road}/records?limit=1000")
  verify(page.records.size == 1_000, "the records are listed")

  publish(api, road, 2, design(15))
  listed = read<Revisits>(api, "/roads/{road}/revisits")
  verify(listed.off_design.size == stake_count, "every stake has lost its layer")
  stop(server)
}
