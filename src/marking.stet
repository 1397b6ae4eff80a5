// What's written on a stake: how far to dig or fill from the ground beside it.
import json { Json }
import ./units { Elevation, Height }

// Enough to reach any Height from any Elevation.
pub type Depth = Int where 0 <= it <= 40_010_000

// The direction is a word and not a sign, since crews and programs disagree on which is negative.
pub type Marking = cut(Depth) | fill(Depth) | on_grade

pub Marking is Json {
  cut as "cut_mm"
  fill as "fill_mm"
}

// The height that the ground ends up at if the marking is followed.
pub spec fn Marking.leads_to(self, ground: Int) -> Int {
  match self {
    :cut(depth) => ground - depth
    :fill(depth) => ground + depth
    :on_grade => ground
  }
}

pub fn Marking.between(ground: Elevation, design: Height) -> Marking {
  claim result.leads_to(ground) == design

  // Nobody is told to dig ground that's too low, or to fill ground that's too high.
  claim (result is :cut(_)) == (ground > design), (result is :fill(_)) == (ground < design)

  if ground > design {
    :cut(ground - design)
  } else if ground < design {
    :fill(design - ground)
  } else {
    :on_grade
  }
}

// How far above the design the road would be built by this marking. It's negative if below.
pub fn Marking.error_mm(self, ground: Elevation, design: Height) -> Int {
  claim result == @leads_to(ground) - design

  rise = match self {
    :cut(depth) => -depth
    :fill(depth) => depth
    :on_grade => 0
  }

  rise - (design - ground)
}
