// Small pieces of SVG. Lengths are in pixels, and y grows downward. Colours are in card_style.html.
import markup
import vectors { Vec2, vec2 }

pub type Point = Vec2<F64>

// A tenth of a pixel is finer than a printer shows.
pub fn number(value: F64) -> Text { "{value.round_to(1) + 0.0}" }

pub fn text(class: Str, at: Point, words: Str) -> Html {
  "<text class='{class}' x='{number(at.x)}' y='{number(at.y)}'>{words}</text>\n"
}

pub fn rectangle(class: Str, corner: Point, size: Point) -> Html {
  "<rect class='{class}' x='{number(corner.x)}' y='{number(corner.y)}' width='{number(size.x)}' height='{number(size.y)}'/>\n"
}

pub fn circle(class: Str, at: Point, radius: F64) -> Html {
  "<circle class='{class}' cx='{number(at.x)}' cy='{number(at.y)}' r='{number(radius)}'/>\n"
}

// Joins up the points of each run.
pub fn path(class: Str, runs: [List<Point>]) -> Html {
  steps = runs.map(run => "M" + run.map(point => "{number(point.x)},{number(point.y)}").join(" "))
  "<path class='{class}' d='{steps.join(" ")}'/>\n"
}

// `direction` has a length of 1.
pub fn arrowhead(class: Str, base: Point, direction: Point, length: F64) -> Html {
  side = direction.perpendicular().scale(0.45 * length)
  path(class, [[base + side, base + direction.scale(length), base - side]])
}

// North is up and east is to the right, as on a compass that's lying flat.
pub fn polar(bearing: F64, distance: F64) -> Point {
  vec2(bearing.to_radians().sin(), -bearing.to_radians().cos()).scale(distance)
}

// Moves `content` so that its origin is at `origin`.
pub fn group(class: Str, origin: Point, content: Html) -> Html {
  "<g class='{class}' transform='translate({number(origin.x)} {number(origin.y)})'>\n{content}</g>\n"
}

// Returns a width that these words fit in, when they're set in the card's type at this size.
pub fn text_width(words: Str, type_size: F64) -> F64 {
  var width = 0.0
  for char in words.chars { width += type_size * width_of(char) }
  width
}

// This is a share of the type's size, for the widest of each group in Helvetica.
table width_of(char: Char) -> F64 {
  ' ' or ',' or '.' or 'I' or 'f' or 'i' or 'j' or 'l' or 't' => 0.28
  '\'' or '(' or ')' or '-' or '/' or ':' or 'r' => 0.34
  '%' or '@' or 'M' or 'W' or 'm'            => 1.02
  '0'..='9' or 'a'..='v' or 'x'..='z' or '°' => 0.56
  '!'..='~'                                  => 0.78
  else                                       => 1.02
}

// Breaks `words` into lines that fit in `width`, at spaces where it can.
pub fn wrap(words: Str, type_size: F64, width: F64) -> List<Text> {
  var lines = List<Text>(), line = ""
  for word in words.words() {
    if not line.is_empty() and text_width("{line} {word}", type_size) > width {
      lines.push(replace(edit line, ""))
    }

    if not line.is_empty() { line.add(" ") }
    for char in word.chars {
      if text_width("{line}{char}", type_size) > width { lines.push(replace(edit line, "")) }
      line.push_char(char)
    }
  }

  lines.push(line)
  lines
}

expect number(each(-0.04, 0.0)) == "0" and number(12.349) == "12.3"
expect wrap("", 10.0, 30.0) == [""]
expect wrap("to be so  Ngöngöngö", 10.0, 35.0) == ["to be", "so", "Ngöng", "öngö"]
expect text("note", vec2(1.0, 2.0), "A&B <i>").text().contains(">A&amp;B &lt;i&gt;<")
