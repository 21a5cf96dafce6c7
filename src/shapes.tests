// Reads back what was drawn, so that a test can look at a picture as a student would. It shares
// nothing with the code that draws.
import vectors { Vec2, vec2 }

// An element of the SVG, and the words inside it.
pub type Shape { tag: Text, attributes: Text, pub readonly words: Text }

// Returns the shapes that have this tag and this class, in the order that they're drawn.
pub fn find(svg: Str, tag: Str, class: Str) -> List<Shape> {
  svg.split('<')
    .filter_map(piece => read_shape(piece))
    .filter(shape => shape.tag == tag and shape.has_class(class))
}

fn read_shape(piece: Str) -> Shape? {
  (inside, words) = piece.cut('>')
  (tag, attributes) = inside.cut(' ')
  Shape { tag, attributes: " {try attributes}", words: try words }
}

fn Shape.attribute(self, name: Str) -> Text? {
  rest = try @attributes.cut_text(" {name}='").1
  rest.cut('\'').0
}

pub fn Shape.has_class(self, class: Str) -> Bool { @attribute("class")?.words().has(class) == true }

pub fn Shape.number(self, name: Str) -> F64 {
  @attribute(name)?.to_float() else panic("{name} is a number")
}

// Returns the centre of a circle, or the middle of a small, centred text.
pub fn Shape.centre(self) -> Vec2<F64> {
  if @tag == "circle" { return vec2(@number("cx"), @number("cy")) }
  vec2(@number("x"), @number("y") - 4.0)
}

// Returns each run of a path's points.
pub fn Shape.runs(self) -> List<List<Vec2<F64>>> {
  steps = @attribute("d") else panic("it's a path")
  steps.split('M').filter(run => run != "").map(run => run.words().map(pair => {
    (x, y) = pair.cut(',')
    vec2(x.to_float() else panic("x is a number"), y?.to_float() else panic("y is a number"))
  }))
}

// Fills the outlines as a browser would, by counting the crossings of a line out to the right.
pub fn is_filled(outlines: [List<Vec2<F64>>], point: Vec2<F64>) -> Bool {
  var is_inside = false
  for outline in outlines {
    for at, a in outline {
      b = outline[(at + 1) % outline.size]
      if (a.y > point.y) != (b.y > point.y)
          and point.x < a.mix(b, (point.y - a.y) / (b.y - a.y)).x {
        is_inside = not is_inside
      }
    }
  }

  is_inside
}
