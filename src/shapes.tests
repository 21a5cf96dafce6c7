// Reads back what was drawn, so that a test can look at a picture as a student would. It shares
// nothing with the code that draws.
import vectors { Vec2, vec2 }

// An element of the SVG, and the words inside it.
pub type Shape { tag: Text, attributes: Text, pub readonly words: Text }

// Returns the shapes that have this tag and this class, in the order that they're drawn.
pub fn find(svg: Str, tag: Str, class: Str) -> List<Shape> {
  svg.split('<')
    .filter_map(piece => read_shape(piece))
    .filter(shape => shape.tag == tag and shape.has_class(class))
}

fn read_shape(piece: Str) -> Shape? {
  (inside, words) = piece.cut('>')
  (tag, attributes) = inside.cut(' ')
  Shape { tag, attributes: " {try attributes}", words: try words }
}

// Returns the width and the height of what a browser shows of a picture, at one pixel to a unit.
pub fn visible_size(svg: Str) -> Vec2<F64> {
  root = svg.split('<').get(1) else panic("there's a tag")
  frame = read_shape(root.replace("\"", "'")) else panic("it's the svg element")
  expect frame.attribute("viewBox") == "0 0 {frame.number("width")} {frame.number("height")}"
  vec2(frame.number("width"), frame.number("height"))
}

fn Shape.attribute(self, name: Str) -> Text? {
  rest = try @attributes.cut_text(" {name}='").1
  rest.cut('\'').0
}

pub fn Shape.has_class(self, class: Str) -> Bool { @attribute("class")?.words().has(class) == true }

pub fn Shape.number(self, name: Str) -> F64 {
  @attribute(name)?.to_float() else panic("{name} is a number")
}

// Returns where a group puts the origin of what's in it.
pub fn Shape.origin(self) -> Vec2<F64> {
  shift = @attribute("transform") else panic("it's a group")
  (x, y) = shift.trim_prefix("translate(").trim_suffix(")").cut(' ')
  vec2(x.to_float() else panic("x is a number"), y?.to_float() else panic("y is a number"))
}

// Returns the centre of a circle, or the middle of a small, centred text.
pub fn Shape.centre(self) -> Vec2<F64> {
  if @tag == "circle" { return vec2(@number("cx"), @number("cy")) }
  vec2(@number("x"), @number("y") - 4.0)
}

// The widths of Helvetica's characters from the space to the tilde, in thousandths of its size.
// Arial's and Liberation Sans's are the same.
const helvetica = [
  278, 278, 355, 556, 556, 889, 667, 191, 333, 333, 389, 584, 278, 333, 278, 278, 556, 556, 556,
  556, 556, 556, 556, 556, 556, 556, 278, 278, 584, 584, 584, 556, 1015, 667, 667, 722, 722, 667,
  611, 778, 722, 278, 500, 667, 556, 833, 722, 778, 667, 778, 722, 667, 611, 722, 667, 944, 667,
  667, 611, 278, 278, 278, 469, 556, 333, 556, 556, 500, 556, 556, 278, 556, 556, 222, 222, 500,
  222, 833, 556, 556, 556, 556, 333, 500, 278, 556, 500, 722, 500, 500, 500, 334, 260, 334, 584,
]

pub fn Shape.plain_words(self) -> Text {
  @words
    .replace("&lt;", "<")
    .replace("&gt;", ">")
    .replace("&quot;", "\"")
    .replace("&#39;", "'")
    .replace("&amp;", "&")
}

// Returns how wide a browser sets these words. Beyond ASCII, a character is taken to be square, as
// a Chinese one is.
pub fn Shape.width(self, type_size: F64) -> F64 {
  type_size * F64(@plain_words().char_list().sum(char => helvetica.get(Int(char) - 32) else 1000))
    / 1000.0
}

// Returns each run of a path's points.
pub fn Shape.runs(self) -> List<List<Vec2<F64>>> {
  steps = @attribute("d") else panic("it's a path")
  steps.split('M').filter(run => run != "").map(run => run.words().map(pair => {
    (x, y) = pair.cut(',')
    vec2(x.to_float() else panic("x is a number"), y?.to_float() else panic("y is a number"))
  }))
}

// Fills the outlines as a browser would, by counting the crossings of a line out to the right.
pub fn is_filled(outlines: [List<Vec2<F64>>], point: Vec2<F64>) -> Bool {
  var is_inside = false
  for outline in outlines {
    for at, a in outline {
      b = outline[(at + 1) % outline.size]
      if (a.y > point.y) != (b.y > point.y)
          and point.x < a.mix(b, (point.y - a.y) / (b.y - a.y)).x {
        is_inside = not is_inside
      }
    }
  }

  is_inside
}

// Returns the lines that a set adds to a card's heading.
pub fn headlines(svg: Str) -> List<Text> {
  find(svg, "text", "satellite").map(line => line.plain_words())
}

// Returns its lines, which are the last words on a card.
pub fn small_print(svg: Str) -> List<Shape> {
  lines = find(svg, "text", "small")
  first = lines.find_where(
    line => line.words.starts_with("Orbit ") or line.words.starts_with("Elements of ")
  ) else panic("it's there")
  copy lines[first..]
}

// Letters reach at most their size above their line, and a quarter of it below.
pub fn expect_table_to_fit(svg: Str) {
  size = visible_size(svg)
  paper = find(svg, "rect", "paper")[0]
  expect vec2(paper.number("width"), paper.number("height")) == size

  for line in small_print(svg) { expect line.number("y") + 11.0 / 4.0 <= size.y }

  corner = find(svg, "g", "table")[0].origin()
  room = vec2(size.x, small_print(svg)[0].number("y") - 11.0) - corner
  for sight in ["clear", "blocked", "below_horizon"] {
    for shade in find(svg, "rect", "{sight}-row") {
      expect shade.number("x") + shade.number("width") <= room.x
      expect shade.number("y") + shade.number("height") <= room.y
    }
  }

  rows = svg.split_text("<g class='row'").list()[1..]
  for at, row in find(svg, "g", "row") {
    for line in find(rows[at], "text", "note") {
      expect row.origin().y + line.number("y") + 13.0 / 4.0 <= room.y
    }
  }
}
