// A fuller model, of the whole of each reply. It shares no type or function with the server. Its
// road has five spots 25 m apart, from -25 m, each with a stake on the centerline and 1 m either
// side. Its heights are small, so that errors land on the tolerance, and often end in a half.
import json
import server/scenarios { Reply, power_loss, start }
import /src/main { with_server }
import /src/scenes/helpers/drawings {
  Percent, SentDesign, SentLayer, SentPvi, SentSection, SentSide, pvi,
}
import /src/scenes/helpers/people { Person }
import /src/scenes/helpers/replies {
  ShownPoint, ShownStake, ShownStretch, ShownWarning, expect_warnings, nothing_to_pull,
  shared_place, superseded,
}
import /src/scenes/helpers/sent_records { Marking, SentPoint, SentRecord, planting, pull }
import /src/scenes/helpers/sites { Site, designed_site, hire }

pub type Spot = Int where 0 <= it <= 4
pub type Few = Int where -3 <= it <= 3
pub type Lateral = Int where -1 <= it <= 1
pub type Third = Int where 0 <= it <= 2

pub type Course = upper | lower

pub type Line =
  | centerline
  | left_lane_edge
  | right_lane_edge
  | left_shoulder_edge
  | right_shoulder_edge

// `climb` is in half millimeters for each spot, and `left` and `right` for each meter. At spot 0
// the lanes are 2 m wide, and at each spot the right one gains `widen` half millimeters from the
// left. The shoulders are 1 m wide, and fall 1 mm. `courses` has each layer's depth and tolerance.
pub data Plan {
  level: Few,
  climb: Few,
  left: Few,
  right: Few,
  lost_spots: Third,
  tolerance: Spot,
  widen: Few = 0,
  courses: [(Third, Spot)?; 2] = [none, none],
}

fn Plan.section_at(self, spot: Int) -> SentSection {
  sides = [(@left, -@widen), (@right, @widen)].map(((halves, gain)) => SentSide {
    lane_width_mm: 2_000 + gain * spot / 2,
    lane_slope_percent: Percent.units(halves * 50),
    shoulder_width_mm: 1_000,
    shoulder_slope_percent: -0.1,
  })

  SentSection { station_mm: station_of(spot), left: sides[0], right: sides[1] }
}

pub fn Plan.design(self) -> SentDesign {
  // The road ends at spot 4, 2 or, just reaching it, 0.
  last_spot = 4 - 2 * @lost_spots
  profile: List<SentPvi> = [
    pvi(station_of(-2), @level - @climb),
    pvi(station_of(last_spot), @level + @climb * last_spot / 2),
  ]
  layers = Course.all.filter_map(course => {
    (depth_mm, tolerance_mm) = try @courses[Int(course)]
    SentLayer { name: course.name, depth_mm, tolerance_mm }
  })

  SentDesign {
    tolerance_mm: @tolerance,
    profile,
    sections: [@section_at(-2), @section_at(4)],
    layers,
  }
}

fn station_of(spot: Int) -> Int { (spot - 1) * 25_000 }

fn Plan.depth_and_tolerance(self, course: Course?) -> (Third, Spot)? {
  if course is some(named) { @courses[Int(named)] } else { (0, @tolerance) }
}

// A line's offset, in half millimeters.
fn Plan.offset_of(self, line: Line, spot: Int) -> Int {
  @widen * spot + match line {
    :centerline => return 0
    :left_lane_edge => -4_000
    :right_lane_edge => 4_000
    :left_shoulder_edge => -6_000
    :right_shoulder_edge => 6_000
  }
}

fn nearest(top: Int, bottom: Int) -> Int { (2 * top + bottom * top.sign()) / (2 * bottom) }

fn Plan.height(self, note: Note) -> Int? {
  if note.spot > 4 - 2 * @lost_spots { return none }
  (depth, _) = try @depth_and_tolerance(note.course)
  offset = note.aim.map(((line, _)) => @offset_of(line, note.spot)) else note.lateral * 2_000
  shoulders = if note.aim is some((:left_shoulder_edge | :right_shoulder_edge, _)) { 1 } else { 0 }
  on_lane = offset.abs() - shoulders * 2_000
  across = on_lane * if offset < 0 { @left } else { @right }
  nearest(2_000 * (2 * (@level - depth - shoulders) + @climb * note.spot) + across, 4_000)
}

// A stake is pulled if there's no `planting`, which has the ground and the written rise. `aim` has
// the line that it's marked for, and what its distance adds to the one for lanes of 2 m.
pub data Note {
  spot: Spot,
  lateral: Lateral,
  minute: Third,
  prefix: Third,
  planting: (Few, Few)?,
  course: Course? = none,
  aim: (Line, Few)? = none,
}

fn Note.point(self) -> SentPoint? {
  (line, extra) = try @aim
  offset_mm = [0, -2_000, 2_000, -3_000, 3_000][Int(line)]
  SentPoint { name: line.name, across_mm: offset_mm - @lateral * 1_000 + extra }
}

fn Note.layer(self) -> Text? { @course.map(course => copy course.name) }

// A note as one crew sent it.
pub data Entered { note: Note, crew: Text, id: Text, revision: Int }

fn marking_of(rise: Int) -> Marking {
  if rise == 0 { :on_grade } else if rise < 0 { :cut(-rise) } else { :fill(rise) }
}

fn Entered.sent(self) -> SentRecord {
  record = match @note.planting {
    some((ground, rise)) =>
      planting(@id, ground, marking_of(rise), @revision, @note.layer(), @note.point())
    none => pull(@id)
  }

  record.placed_at(station_of(@note.spot), @note.lateral * 1_000).made_at("08:0{@note.minute}")
}

// What the server should hold: each revision, and each record that it has taken.
pub data Book { plans: List<Plan>, entered: List<Entered> = [] }

fn Book.counting_at(self, spot: Int, lateral: Int) -> Entered? {
  here = @entered.filter(entry => entry.note.spot == spot and entry.note.lateral == lateral)
  here.max_by(entry => {
    (entry.note.minute, entry.note.planting is not none, entry.crew[..], entry.id[..])
  })
}

// The model's figures are far too small to be rounded out of range.
fn round_figure(exact: Int, round_mm: Int, tolerance: Int) -> Int {
  round = nearest(exact, round_mm) * round_mm
  if (round - exact).abs() > tolerance { exact } else { round }
}

fn Book.stake_at(self, spot: Int, lateral: Int, round_mm: Int = 1) -> ShownStake? {
  latest = try @counting_at(spot, lateral)
  (ground, rise) = try latest.note.planting
  current = @plans[@plans.size - 1]
  height = current.height(latest.note)
  error = height.map(design => ground + rise - design)
  (_, tolerance) = current.depth_and_tolerance(latest.note.course) else (0, 0)
  fresh_across = match (height, latest.note.aim) {
    (some(_), some((line, _))) => some(nearest(current.offset_of(line, spot), 2) - lateral * 1_000)
    else => none
  }

  point = latest.note.point().map(written => ShownPoint {
    name: written.name,
    written_across_mm: written.across_mm,
    fresh_across_mm: fresh_across.map(fresh => round_figure(fresh, round_mm, tolerance)),
    across_error_mm: fresh_across.map(fresh => written.across_mm - fresh),
  })

  across_error = point?.across_error_mm else 0
  ShownStake {
    station_mm: station_of(spot),
    offset_mm: lateral * 1_000,
    crew: latest.crew,
    record_id: latest.id,
    recorded_at: "2026-12-01T08:0{latest.note.minute}:00.000Z",
    ground_mm: ground,
    written_marking: marking_of(rise),
    staked_revision: latest.revision,
    staked_height_mm: @plans[latest.revision - 1].height(latest.note),
    current_height_mm: height,
    fresh_marking: height.map(
      design => marking_of(round_figure(design - ground, round_mm, tolerance))
    ),
    error_mm: error,
    status: match error {
      none => "off_design"
      some(off) => if max(off.abs(), across_error.abs()) > tolerance { "revisit" } else { "good" }
    },
    layer: latest.note.layer(),
    tolerance_mm: height.map(_ => tolerance),
    point,
  }
}

fn Book.stakes(self, round_mm: Int, is_asked: fn(Int, Int) -> Bool) -> List<ShownStake> {
  var stakes = List<ShownStake>()
  for spot in 0..=4 {
    for lateral in -1..=1 {
      if is_asked(spot, lateral) and @stake_at(spot, lateral, round_mm) is some(stake) {
        stakes.push(stake)
      }
    }
  }

  stakes
}

fn Book.expect_survey(self, reply: Reply, round_mm: Int, is_asked: fn(Int, Int) -> Bool) {
  @expect_revision(reply)
  expect reply.json_at("stakes") == json.encode(@stakes(round_mm, is_asked))
}

fn Book.expect_revision(self, reply: Reply) {
  expect reply.int_at("revision") == @plans.size
  expect reply.int_at("tolerance_mm") == @plans[@plans.size - 1].tolerance
}

// Expects the stakes and the revisits from spot `first` to `last`, which `query` has to ask for.
pub fn Book.expect_lists(
  self,
  site: Site,
  query: Str,
  first: Int,
  last: Int,
  max_gap: Int,
  round_mm: Int = 1,
) {
  survey = site.crew.get("{site.path}/stakes?{query}")
  @expect_survey(survey, round_mm, (spot, _) => first <= spot <= last)

  stakes = @stakes(round_mm, (spot, _) => first <= spot <= last)
  var expected = List<ShownStretch>()
  for stake in stakes.filter(shown => shown.status == "revisit") {
    at = stake.station_mm
    if expected.all(stretch => at - stretch.to_mm > max_gap) {
      expected.push(ShownStretch { from_mm: at, to_mm: at, stakes: [] })
    }

    expected[expected.size - 1].to_mm = at
    expected[expected.size - 1].stakes.push(stake)
  }

  listed = site.designer.get("{site.path}/revisits?{query}")
  @expect_revision(listed)
  expect listed.json_at("stretches") == json.encode(expected)
  expect listed.json_at("off_design")
    == json.encode(stakes.filter(shown => shown.status == "off_design"))
}

fn Book.warning_of(self, entry: Entered, batch: [Entered]) -> ShownWarning? {
  Note { spot, lateral, .. } = entry.note
  counting = @counting_at(spot, lateral) else panic("the batch has been entered")
  winner = counting.sent()
  if batch.has(counting)
      and entry.note.planting is not none
      and counting.note.planting is not none
      and (entry.note.course != counting.note.course
        or entry.note.point()?.name != counting.note.point()?.name) {
    return shared_place(entry.id, counting.crew, winner)
  }

  position = batch.find(entry) else panic("it's one of the batch")
  if not batch.has(counting) or batch[..position].has(counting) {
    return superseded(entry.id, counting.crew, winner)
  }

  without_it = Book { plans: @plans, entered: @entered.filter(other => other != entry) }
  if entry.note.planting is none
      and counting == entry
      and without_it.stake_at(spot, lateral) is none {
    return nothing_to_pull(entry.id)
  }

  none
}

// Enters the batch and uploads it, and expects the whole of the reply.
pub fn Book.send(edit self, site: Site, person: Person, batch: [Entered]) {
  var once_each = List<Entered>()
  for entry in batch { once_each.push_unique(entry) }

  new = once_each.filter(entry => not @entered.has(entry))
  @entered.extend(new)
  reply = site.upload(batch.map(entry => entry.sent()), by: person.client)
  expect reply.int_at("added") == new.size and reply.int_at("repeated") == batch.size - new.size
  expect_warnings(reply, once_each.filter_map(entry => @warning_of(entry, batch)))
  @expect_survey(reply, 1, (spot, lateral) => {
    batch.any(entry => entry.note.spot == spot and entry.note.lateral == lateral)
  })
}

fn Book.lacks_layer(self, entry: Entered) -> Bool {
  entry.note.planting is not none
    and @plans[entry.revision - 1].depth_and_tolerance(entry.note.course) is none
}

// If the batch is refused for its layers, the crew sends it again without those that are unknown.
fn Book.send_new(edit self, site: Site, person: Person, take batch: List<Entered>) {
  if batch.find_where(entry => @lacks_layer(entry)) is some(at) {
    reply = site.upload(batch.map(entry => entry.sent()), by: person.client)
    expect reply.status() == 400 and reply.text_at("error") == "unknown_layer"
    expect reply.text_at("field") == "records[{at}].action.planted.layer"
  }

  for edit entry in batch {
    if @lacks_layer(entry) { entry.note.course = none }
  }

  @send(site, person, batch)
}

pub type Notes = List<Note> where it.size <= 8
pub type Crew = ann | bo
pub type RoundMm = Int where 1 <= it <= 12

pub type Event =
  | publish(Plan)
  | send(Crew, Notes)
  | resend(Crew)
  | ask(Spot, Spot, Third, RoundMm)
  | lose_power

pub type Events = List<Event> where it.size <= 12

// Takes the server and the model through the same events, and compares them after each. If there's
// a `key`, the crews send it as the idempotency key of every upload.
pub fn expect_model_agrees(first: Plan, events: [Event], key: Str? = none) {
  with_server(() => {
    site = designed_site(first.design())
    crews = ["ann", "bo"].map(name => {
      person = hire(site.manager, site.path, name, "crew")
      Person {
        ..person,
        client: person.client.with_header("idempotency-key", key else return person),
      }
    })

    // Another road has a later record at one of the same places.
    other = designed_site(name: "b2")
    expect other.upload([planting("r1").placed_at(0).made_at("08:30")]).status() == 200

    var book = Book { plans: [first] }
    for at, event in events {
      match event {
        :publish(plan) => {
          book.plans.push(plan)
          expect site.publish(book.plans.size, plan.design()).status() == 201
        }
        :send(crew, notes) => {
          person = crews[Int(crew)]
          batch = List.filled_by(notes.size, i => Entered {
            note: notes[i],
            crew: person.id,
            id: "{notes[i].prefix}-{at}-{i}",  // So the ids aren't in the order of upload.
            revision: 1 + (at + i) % book.plans.size,
          })

          book.send_new(site, person, batch)
        }
        :resend(crew) => {
          person = crews[Int(crew)]
          book.send(site, person, book.entered.filter(entry => entry.crew == person.id).reversed())
        }
        :ask(a, b, spots, round_mm) => {
          (from, to, gap) = (min(a, b), max(a, b), spots * 25_000)
          query = "from_mm={station_of(from)}&to_mm={station_of(to)}&max_gap_mm={gap}"
          book.expect_lists(site, "{query}&round_mm={round_mm}", from, to, gap, round_mm)
        }
        :lose_power => {
          power_loss()
          start([])
        }
      }

      book.expect_lists(site, "", 0, 4, 50_000)
    }

    listed = json.parse(site.crew.get("{site.path}/records").body).at("records").items()
    expect listed.map(item => (item.at("crew").text(), item.at("record").json())).sorted()
      == book.entered.map(entry => (entry.crew, json.encode(entry.sent()))).sorted()
  })
}

test "every field of every reply is what a fuller model gives" (first: Plan, events: Events)
    with scenarios {
  set_time_limit(120s)
  expect_model_agrees(first, events)
}
