// The stored data, and the rules that every change to it has to pass.
import server/private_rows { Private }
import server/saved_state { Tx }
import server/store
import ./design { Design }

pub type Role = manager | designer | crew

// A manager may do the other roles' work too.
pub fn Role.covers(self, needed: Role) -> Bool { self == needed or self == :manager }

pub type RoadName = Text
  where not it.is_blank() and it.char_count() <= 200, "must be 1 to 200 characters"

// `team` has each member's role under their id.
pub data Road { name: RoadName, founder: Text, team: Map<Text, Role> }

pub data RoadIndexes { founder: store.Index<Text>, member: store.Index<Text> }

pub RoadIndexes is store.Indexes<Text, Private<Road>> {
  fn add_keys(edit self, _id: Text, stored: Private<Road>) {
    @founder.add(stored.read_for_index(@founder).founder)
    for member in stored.read_for_index(@member).team.keys() { @member.add(member) }
  }
}

pub data Revision { design: Design, published_by: Text, published_at: Moment }

// Each row is private to its road, whose id is the row's owner.
pub type State {
  pub roads: store.Table<Text, Private<Road>, store.InMemory, RoadIndexes> = store.Table(),
  pub revisions: store.Table<(Text, Int), Private<Revision>> = store.Table(),  // by road and number
}

pub State is store.Tables

pub const database = saved_state.Database<State>.new()

// Returns none if the member isn't on the road's team, or there is no such road.
pub fn State.role(self, road_id: Str, member: Str) -> Role? {
  stored = try @roads.get(road_id)
  stored.read(private_rows.read_as(road_id))?.team.get(member)
}

// Revisions are numbered from 1, so this is 0 for a road that has no design yet.
pub fn State.current_revision(self, road_id: Str) -> Int { @revisions.count_under(road_id) }

fn State.may_work_as(self, road_id: Str, member: Str, needed: Role) -> Bool {
  @role(road_id, member) is some(role) and role.covers(needed)
}

pub State is saved_state.Stored {
  keeps_members = true

  fn rules(before: State, after: State, edit tx: Tx) {
    // A new table won't compile until it's listed here.
    State { roads, revisions } = after

    // This also leaves every road with a manager.
    by_manager = roads.all_changes(before.roads, (id, old_road, _) => {
      (old_road is none or before.role(id, tx.user_id) == :manager)
        and after.role(id, tx.user_id) == :manager
    })

    tx.guard_rule("only a manager changes a road, and they stay its manager", by_manager)

    revisions_fixed = revisions.all_old_rows(before.revisions, _ => false)
    tx.guard_rule("a revision is never changed or removed", revisions_fixed)

    by_designer = revisions.all_changes(before.revisions, ((road, _), _, row) => {
      row?.owner == road and before.may_work_as(road, tx.user_id, :designer)
    })

    tx.guard_rule("only a road's designer publishes its revisions", by_designer)

    in_turn = revisions.all_changes(before.revisions, ((road, number), _, _) => {
      number == before.current_revision(road) + 1
    })

    tx.guard_rule("a revision takes the next number", in_turn)
  }
}
