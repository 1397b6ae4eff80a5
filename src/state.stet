// The stored data, and the rules that every change to it has to pass.
import server/private_rows { Private }
import server/saved_state { Tx }
import server/store
import ./design { Design, Place }
import ./merge { Visit }

pub type Role = manager | designer | crew

// A manager may do the other roles' work too.
pub fn Role.covers(self, needed: Role) -> Bool {
  // The routes and the rules both ask this, so a slip here would get past the rules' proofs.
  claim result == match needed {
    :manager => self is :manager
    :designer => self is :manager | :designer
    :crew => self is :manager | :crew
  }

  self == needed or self == :manager
}

pub type RoadName = Text
  where not it.is_blank() and it.char_count() <= 200, "must be 1 to 200 characters"

// `team` has each member's role under their id.
pub data Road { name: RoadName, founder: Text, team: Map<Text, Role> }

pub data RoadIndexes { founder: store.Index<Text>, member: store.Index<Text> }

pub RoadIndexes is store.Indexes<Text, Private<Road>> {
  fn add_keys(edit self, _id: Text, stored: Private<Road>) {
    @founder.add(stored.read_for_index(@founder).founder)
    for member in stored.read_for_index(@member).team.keys() { @member.add(member) }
  }
}

pub data Revision { design: Design, published_by: Text, published_at: Moment }

// The road, the member who uploaded the record, and the id that they gave it.
pub type RecordKey = (Text, Text, Text)

pub const max_records = 400_000

// The rest of a road's room is kept for putting its stakes right.
pub const max_records_for_new_place = 200_000

pub data RecordIndexes { place: store.Index<(Text, Int, Int)> }  // by road, station and offset

pub RecordIndexes is store.Indexes<RecordKey, Private<Visit>> {
  fn add_keys(edit self, key: RecordKey, stored: Private<Visit>) {
    place = stored.read_for_index(@place).place
    @place.add((key.0, place.station_mm, place.offset_mm))
  }
}

// Only what people sent is stored. Stakes, heights and markings are worked out from that when
// they're asked for, so a revision has nothing to update.
//
// Each row is private to its road, whose id is the row's owner.
pub type State {
  pub roads: store.Table<Text, Private<Road>, store.InMemory, RoadIndexes> = store.Table(),
  pub revisions: store.Table<(Text, Int), Private<Revision>> = store.Table(),  // by road and number
  pub records: store.Table<RecordKey, Private<Visit>, store.InMemory, RecordIndexes> =
    store.Table(),
}

pub State is store.Tables

pub const database = saved_state.Database<State>.new()

// Claims use this and not `role`, so that a slip there doesn't change them too.
pub spec fn State.is_on_team(self, road_id: Str, member: Str) -> Bool {
  @roads.row(road_id) is some(stored)
    and stored.read(private_rows.read_as(road_id)) is some(road)
    and road.team.has(member)
}

// Returns none if the member isn't on the road's team, or there is no such road.
pub fn State.role(self, road_id: Str, member: Str) -> Role? {
  stored = try @roads.get(road_id)
  stored.read(private_rows.read_as(road_id))?.team.get(member)
}

pub proof fn role_is_as_saved(state: State, road_id: Str, member: Str) {
  claim state.role(road_id, member)
    == state.roads.row(road_id)?.read(private_rows.read_as(road_id))?.team.get(member)
}

// Revisions are numbered from 1, so this is 0 for a road that has no design yet.
pub fn State.current_revision(self, road_id: Str) -> Int {
  claim result == @revision_count(road_id)

  @revisions.count_under(road_id)
}

pub spec fn State.revision_count(self, road_id: Str) -> Int { @revisions.count_in(:under(road_id)) }

pub spec fn State.record_count(self, road_id: Str) -> Int { @records.count_in(:under(road_id)) }

pub fn State.has_record_at(self, road_id: Str, place: Place) -> Bool {
  claim result == @is_visited(road_id, place)

  @records.count_by(it => it.place, (road_id, place.station_mm, place.offset_mm)) > 0
}

pub spec fn State.is_visited(self, road_id: Str, place: Place) -> Bool {
  any key: RecordKey {
    key.0 == road_id
      and @records.row(key) is some(stored)
      and stored.read(private_rows.read_as(stored.owner))?.place == place
  }
}

fn State.may_work_as(self, road_id: Str, member: Str, needed: Role) -> Bool {
  @role(road_id, member) is some(role) and role.covers(needed)
}

pub State is saved_state.Stored {
  keeps_members = true

  fn rules(before: State, after: State, edit tx: Tx) {
    // A new table won't compile until it's listed here.
    State { roads, revisions, records } = after

    // This also leaves every road with a manager.
    by_manager = roads.all_changes(before.roads, (id, old_road, _) => {
      (old_road is none or before.role(id, tx.user_id) == :manager)
        and after.role(id, tx.user_id) == :manager
    })

    kept_by_manager =
      tx.keeps_rule("only a manager changes a road, and they stay its manager", by_manager)
    proved require kept_by_manager

    revisions_fixed = revisions.all_old_rows(before.revisions, _ => false)
    kept_revisions_fixed = tx.keeps_rule("a revision is never changed or removed", revisions_fixed)
    proved require kept_revisions_fixed

    by_designer = revisions.all_changes(before.revisions, ((road, _), _, row) => {
      row?.owner == road and before.may_work_as(road, tx.user_id, :designer)
    })

    kept_by_designer = tx.keeps_rule("only a road's designer publishes its revisions", by_designer)
    proved require kept_by_designer

    in_turn = revisions.all_changes(before.revisions, ((road, number), _, _) => {
      number == before.current_revision(road) + 1
    })

    kept_in_turn = tx.keeps_rule("a revision takes the next number", in_turn)
    proved require kept_in_turn

    records_fixed = records.all_old_rows(before.records, _ => false)
    kept_records_fixed = tx.keeps_rule("a record is never changed or removed", records_fixed)
    proved require kept_records_fixed

    // A new record could supersede a measurement, so the last rule isn't enough.
    ground_left_alone = revisions.all_changes(before.revisions, (_, _, _) => false)
      or records.all_changes(before.records, (_, _, _) => false)
    kept_ground_left_alone =
      tx.keeps_rule("publishing a revision touches no record", ground_left_alone)
    proved require kept_ground_left_alone

    by_crew = records.all_changes(before.records, ((road, crew, _), _, row) => {
      row?.owner == road and crew == tx.user_id and before.may_work_as(road, crew, :crew)
    })

    kept_by_crew = tx.keeps_rule("only a road's crew adds records, under their own name", by_crew)
    proved require kept_by_crew

    // One that didn't would stop every listing of its road, and could never be removed.
    revision_exists = records.all_changes(before.records, ((road, _, _), _, row) => {
      action = row?.read(private_rows.read_as(road))?.action
      if action is some(:planted(planting)) {
        revisions.has((road, planting.revision))
      } else {
        true
      }
    })

    kept_revision_exists = tx.keeps_rule("a planting names a published revision", revision_exists)
    proved require kept_revision_exists

    layer_exists = records.all_changes(before.records, ((road, _, _), _, row) => {
      reader = private_rows.read_as(road)
      some(:planted(planting)) = row?.read(reader)?.action else return true
      revisions.read((road, planting.revision), stored => {
        stored.read(reader) is some(revision) and revision.design.has_layer(planting.layer)
      }) == true
    })

    kept_layer_exists = tx.keeps_rule("a planting's layer is in its revision", layer_exists)
    proved require kept_layer_exists

    // Each place takes a record and has at most one stake, so this limits the standing stakes too.
    has_room = records.all_changes(before.records, ((road, _, _), _, row) => {
      visit = row?.read(private_rows.read_as(road))
      is_old_place = visit?.place is some(place) and before.has_record_at(road, place)
      limit = if is_old_place { max_records } else { max_records_for_new_place }
      records.count_under(road) <= limit
    })

    kept_has_room = tx.keeps_rule("a road has room for each new record", has_room)
    proved require kept_has_room
  }
}
