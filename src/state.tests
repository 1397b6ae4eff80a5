// These tests break each rule in `State.rules` on purpose. The routes never do, so nothing else
// would notice if a rule were weakened or removed.

import ./design { Place }
import ./layers { Layer, Layers }
import ./merge { Planting }
import ./samples
import ./units { Elevation, Offset, Station }

fn put_road(edit state: State, id: Str, team: [(Text, Role)]) {
  state.roads.put(id, Private(id, Road { name: "A1", founder: "mia", team: Map.of_pairs(team) }))
}

fn put_revision(edit state: State, number: Int, elevation_mm: Elevation = 0, owner: Str = "a1") {
  base = Layer { name: "base {number}", depth_mm: 150, tolerance_mm: 15 }
  design = Design { ..samples.level_design(elevation_mm), layers: Layers { list: [base] } }
  revision = Revision { design, published_by: "dee", published_at: Moment.epoch() }
  state.revisions.put(("a1", number), Private(owner, revision))
}

fn put_record(
  edit state: State,
  crew: Str,
  id: Str,
  ground_mm: Elevation = 0,
  owner: Str = "a1",
  revision: Int = 1,
  place: Place = Place { station_mm: 0, offset_mm: 0 },
  layer: Text? = none,
) {
  visit = Visit {
    place,
    recorded_at: Moment.epoch(),
    action: :planted(Planting { revision, ground_mm, marking: :on_grade, layer }),
  }

  state.records.put(("a1", crew, id), Private(owner, visit))
}

// A State with the road "a1", whose records are all at one place.
fn state_with(record_count: Int) -> State {
  var state = State {}
  put_road(edit state, "a1", [("mia", :manager), ("dee", :designer), ("cy", :crew)])
  put_revision(edit state, 1)
  for number in 1..=record_count { put_record(edit state, "cy", "r{number}") }
  state
}

fn is_allowed(user_id: Str, make_edit: fn(edit State)) -> Bool {
  is_allowed_in(state_with(1), user_id, make_edit)
}

// Returns whether the rules let `user_id` make this edit.
fn is_allowed_in(before: State, user_id: Str, make_edit: fn(edit State)) -> Bool {
  var after = copy before, tx = saved_state.fake_tx(user_id, Moment.epoch())
  make_edit(edit after)
  saved_state.run_rules(before, after, edit tx)
  tx.broken_rule is none
}

test "only a manager changes a road" {
  user = each("mia", "dee", "cy", "stranger")
  expect is_allowed(user, state => put_road(edit state, "a1", [(user, :manager)]))
    == (user == "mia")
}

test "a road always has a manager" {
  expect is_allowed("cy", state => put_road(edit state, "b2", [("cy", :manager)]))
  expect not is_allowed("cy", state => put_road(edit state, "b2", [("cy", :crew)]))
  expect not is_allowed("mia", state => put_road(edit state, "a1", [("mia", :crew)]))
  expect not is_allowed("mia", state => state.roads.remove("a1"))
}

test "a revision is never changed or removed" {
  expect not is_allowed("dee", state => put_revision(edit state, 1, elevation_mm: 5))
  expect not is_allowed("dee", state => state.revisions.remove(("a1", 1)))
}

test "only a designer publishes, under the next number" {
  expect is_allowed(each("dee", "mia"), state => put_revision(edit state, 2))
  expect not is_allowed(each("cy", "stranger"), state => put_revision(edit state, 2))
  expect not is_allowed("dee", state => put_revision(edit state, 2, owner: "b2"))
  expect not is_allowed("dee", state => put_revision(edit state, each(0, 3)))
}

test "a record is never changed or removed" {
  expect not is_allowed("cy", state => put_record(edit state, "cy", "r1", ground_mm: 5))
  expect not is_allowed("cy", state => state.records.remove(("a1", "cy", "r1")))
}

test "publishing a revision touches no record" {
  expect not is_allowed("mia", state => {
    put_revision(edit state, 2)
    put_record(edit state, "mia", "r2")
  })
}

test "only a crew adds records, under their own name" {
  user = each("mia", "dee", "cy", "stranger")
  expect is_allowed(user, state => put_record(edit state, user, "r2")) == (user is "mia" | "cy")
  expect not is_allowed("mia", state => put_record(edit state, "cy", "r2"))
  expect not is_allowed("cy", state => put_record(edit state, "cy", "r2", owner: "b2"))
}

test "a planting names a published revision" {
  revision = each(0, 1, 2)
  expect is_allowed("cy", state => put_record(edit state, "cy", "r2", revision: revision))
    == (revision == 1)
}

test "a planting's layer is in its own revision" {
  var before = state_with(1)
  put_revision(edit before, 2)
  layer: Text = each("base 1", "base 2", "Base 1", "")
  expect is_allowed_in(before, "cy", state => put_record(edit state, "cy", "r2", layer: layer))
    == (layer == "base 1")
}

// Whether the rules let a crew add a record at each of these stations and offsets.
fn has_room_for(before: State, places: [(Station, Offset)]) -> Bool {
  is_allowed_in(before, "cy", state => {
    for at, (station_mm, offset_mm) in places {
      put_record(edit state, "cy", "new {at}", place: Place { station_mm, offset_mm })
    }
  })
}

test "a road has room for a new place only up to 200,000 records" {
  set_time_limit(120s)
  before = state_with(199_999)
  expect has_room_for(before, [(1, 0)])
  expect has_room_for(before, [(0, 0), (0, 0)])
  expect not has_room_for(before, [(1, 0), (1, 0)])
  expect not has_room_for(before, [(0, 1), (0, 0)])
}

test "a road has room for 400,000 records" {
  set_time_limit(120s)
  before = state_with(399_999)
  expect has_room_for(before, [(0, 0)])
  expect not has_room_for(before, [(0, 0), (0, 0)])
}
