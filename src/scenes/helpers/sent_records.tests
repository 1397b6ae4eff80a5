// Records as a crew sends them. Like the designs, they have types of their own.
import json { Json }

pub type Marking = cut(Int) | fill(Int) | on_grade

pub Marking is Json {
  cut as "cut_mm"
  fill as "fill_mm"
}
