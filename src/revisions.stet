// The routes for a road's design revisions.
import error { Sentence }
import json { Json }
import server/http { Reply, Request, Response, SignedIn }
import server/private_rows { Private }
import server/saved_state { Tx }
import server/verbs { Verbs }
import ./access { Viewer }
import ./design { Design, Tolerance }
import ./layers { Layer, Layers }
import ./profile { Profile, Pvi }
import ./sections { Section, Sections }
import ./state { database, Revision, State }

const max_revisions = 1_000
const max_list_size = 5_000
const max_layers = 16

pub fn add_routes(edit router: http.Router<Text>) {
  router.read("GET /roads/:road/designs", list)
  router.read("GET /roads/:road/designs/:revision", show)
  router.with(http.Options { max_body: 4 << 20, cpu: 1s }, group => {
    group.write("PUT /roads/:road/designs/:revision", publish)
  })
}

type PviList = List<Pvi> where it.size <= max_list_size, "may have 5,000 points"

type SectionList = List<Section>
  where 1 <= it.size <= max_list_size, "must have 1 to 5,000 sections"

type LayerList = List<Layer> where it.size <= max_layers, "may have 16 layers"

// A design as it's sent and shown.
pub data Drawing is Json {
  tolerance_mm: Tolerance,
  profile: PviList,
  sections: SectionList,
  layers: LayerList = [],
}

fn Drawing.to_design(self) -> Design {
  claim succeeds
    == (profile.is_profile(@profile)
      and sections.are_in_order(@sections)
      and layers.have_own_names(@layers))
  claim if succeeds {
    result.tolerance_mm == @tolerance_mm
      and result.profile.points == @profile
      and result.sections.list == @sections
      and result.layers.list == @layers
  }

  if profile.find_flaw(@profile) is some(flaw) {
    fail match flaw {
      :too_few => invalid("profile", "must have at least 2 points")
      :out_of_order(at) => invalid("profile[{at}].station_mm", "must be beyond the point before it")
      :curves_overlap(at) =>
        invalid("profile[{at}]", "is too near the point before it for their curves")
      :curve_at_end(at) =>
        invalid("profile[{at}].curve_length_mm", "must be 0 at an end of the road")
    }
  }

  if sections.find_out_of_order(@sections) is some(at) {
    fail invalid("sections[{at}].station_mm", "must be beyond the section before it")
  }

  if layers.find_repeated_name(@layers) is some(at) {
    fail invalid("layers[{at}].name", "is the name of an earlier layer")
  }

  Design {
    tolerance_mm: @tolerance_mm,
    profile: Profile { points: @profile },
    sections: Sections { list: @sections },
    layers: Layers { list: @layers },
  }
}

fn invalid(field: Str, take reason: Sentence) -> error.Error {
  error.with_field(error.bad_request(reason), field)
}

data Summary is Json { revision: Int, published_by: Text, published_at: Moment }

fn summarize(number: Int, revision: Revision) -> Summary {
  Summary {
    revision: number,
    published_by: revision.published_by,
    published_at: revision.published_at,
  }
}

// The designer names the new revision's number. So one who hasn't seen the latest revision can't
// replace it unawares, and a retry can't publish twice.
fn publish(
  caller: SignedIn<Text>,
  request: Request,
  road: Str,
  revision: Int,
  drawing: Drawing,
) -> Response {
  design = drawing.to_design()
  database.write(request, caller, (state, tx) => {
    viewer = access.writer_for(state, tx, road)
    viewer.require_role(:designer)
    Publication { is_new, summary } = save_revision(edit state, tx, viewer, revision, design)
    http.json_of(if is_new { 201 } else { 200 }, summary)
  })
}

data Publication { is_new: Bool, summary: Summary }

fn save_revision(
  edit state: State,
  tx: Tx,
  viewer: Viewer,
  number: Int,
  design: Design,
) -> Publication {
  spec latest = (old state).revision_count(viewer.road_id())
  spec is_repeat = number == latest and viewer.saved_design(old state, number) == design
  spec is_next = number == latest + 1 and number <= 1_000
  claim succeeds == (is_repeat or is_next)
  claim if succeeds {
    viewer.saved_design(state, number) == design
      and result.is_new == not is_repeat
      and result.summary.revision == number
  }

  // A designer whose revision is taken can trust that it's the one that stakes are compared with.
  claim if succeeds {
    result.summary.revision == state.revision_count(viewer.road_id())
      and viewer.current_design(state) == design
  }

  claim if fails or is_repeat { identical(state, old state) }

  road = viewer.road_id()
  current = state.current_revision(road)
  next = current + 1
  if number < next
      and viewer.read_revision(state, number, saved => saved) is some(saved)
      and saved.design == design {
    if number < current {
      fail error.conflict("the current revision is {current}", code: "old_revision")
    }

    return Publication { is_new: false, summary: summarize(number, saved) }
  }

  if number != next {
    fail error.conflict("the next revision is {next}", code: "wrong_revision")
  }

  if number > max_revisions {
    fail error.conflict("a road may have {max_revisions} revisions", code: "too_many_revisions")
  }

  published = Revision { design, published_by: tx.user_id, published_at: tx.now }
  state.revisions.insert((road, number), Private(road, published))
  Publication { is_new: true, summary: summarize(number, published) }
}

pub data SummaryList is Json { designs: List<Summary> }

fn list(caller: SignedIn<Text>, request: Request, road: Str) -> SummaryList {
  database.read(request, state => summaries_for(state, caller, road))
}

pub fn summaries_for(state: State, caller: SignedIn<Text>, road: Str) -> SummaryList {
  viewer = access.viewer_for(state, caller, road)
  var designs = List<Summary>()
  for number in 1..=state.current_revision(road) {
    summary = viewer.read_revision(state, number, saved => summarize(number, saved))
    designs.push(summary else panic("revisions are numbered without gaps"))
  }

  SummaryList { designs }
}

fn show(caller: SignedIn<Text>, request: Request, road: Str, revision: Int) -> Drawing {
  database.read(request, state => drawing_for(state, caller, road, revision))
}

pub fn drawing_for(state: State, caller: SignedIn<Text>, road: Str, revision: Int) -> Drawing {
  viewer = access.viewer_for(state, caller, road)
  design = error.found(viewer.read_revision(state, revision, saved => saved.design))
  Drawing {
    tolerance_mm: design.tolerance_mm,
    profile: design.profile.points,
    sections: design.sections.list,
    layers: design.layers.list,
  }
}
