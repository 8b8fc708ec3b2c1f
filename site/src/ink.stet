// A picture of thousands of stitches is drawn as a few dozen long paths, one for each layer and
// yarn, since that many elements would make the page slow.
import ./stitch { Yarn }

// Later layers are drawn on top. Each has a rule in fabric.css.
pub type Layer =
  | far_purls
  | far_knits
  | far_raised
  | backing
  | purls
  | purls_shine
  | behind
  | knits
  | knits_shine
  | front_shadow
  | front
  | front_shine
  | boxes
  | symbols

pub data Stroke { layer: Layer, yarn: Yarn, path: Text }

pub type Ink { paths: List<Text> }

pub fn Ink.new() -> Ink {
  Ink { paths: List.filled(Layer.all.size * Yarn.all.size, Text()) }
}

fn slot(layer: Layer, yarn: Yarn) -> Int { Int(layer) * Yarn.all.size + Int(yarn) }

pub fn Ink.add(edit self, layer: Layer, yarn: Yarn, path: Str) {
  @paths[slot(layer, yarn)].add(path)
}

pub fn Ink.strokes(self) -> List<Stroke> {
  Layer.all
    .flat_map(layer => Yarn.all.map(yarn => Stroke {
      layer,
      yarn,
      path: @paths[slot(layer, yarn)],
    }))
    .filter(stroke => not stroke.path.is_empty())
}

// A point in a path, to the nearest unit.
pub fn at(x: F64, y: F64) -> Text { "{whole(x)} {whole(y)}" }

fn whole(length: F64) -> Int { length.round().to_int() else panic("a length is finite") }
