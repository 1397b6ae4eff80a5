// The layers that a road is built up in, such as its subgrade and its base.
import json { Json }
import ./design { Tolerance }

pub type LayerName = Text where 1 <= it.size <= 64, "must be 1 to 64 bytes"

// How far a layer is below the finished surface. It's the same all the way across.
pub type LayerDepth = Int where 0 <= it <= 10_000

pub data Layer { name: LayerName, depth_mm: LayerDepth, tolerance_mm: Tolerance }
pub Layer is Json

pub spec fn have_own_names(layers: [Layer]) -> Bool {
  every at in 0..layers.size {
    every earlier in 0..at { layers[earlier].name != layers[at].name }
  }
}

// Returns the position of the first layer that has an earlier one's name.
pub fn find_repeated_name(layers: [Layer]) -> Int? {
  claim (result is none) == have_own_names(layers)

  for at, layer in layers {
    if layers[..at].any(earlier => earlier.name == layer.name) { return at }
  }

  none
}

pub data Layers { list: List<Layer> } where find_repeated_name(list) is none

// Returns the layer with just this name.
pub fn Layers.named(self, name: Str) -> read Layer? {
  claim if result is some(layer) { @list.has(layer) and layer.name == name }
  claim every layer in @list {
    if layer.name == name { result == layer }
  }

  @list.first_where(layer => layer.name == name)
}
