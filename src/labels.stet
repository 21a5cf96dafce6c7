// Places labels in a round picture so that they don't cover each other. The first to ask wins, and
// a label that has no room is left out.
import markup
import vectors { vec2 }
import ./drawing { Point }

// This is the size that card_style.html sets labels in.
const type_size = 11.0

type Area { centre: Point, half_size: Point }

// The picture is centred on the origin.
pub type Labels { radius: F64, taken: List<Area> = [], placed: List<Html> = [] }

pub fn Labels.new(radius: F64) -> Labels { Labels { radius } }

// Keeps labels off something else that's drawn.
pub fn Labels.avoid(edit self, centre: Point, reach: F64) {
  @taken.push(Area { centre, half_size: vec2(reach, reach) })
}

// Puts the label at the first of the offsets from `anchor` that has room. The label's near edge
// goes there, or its centre for an offset of zero.
pub fn Labels.add(edit self, class: Str, words: Str, anchor: Point, offsets: [Point]) {
  _ = @try_add(class, words, anchor, offsets)
}

// Like `add`, but says whether there was room.
pub fn Labels.try_add(edit self, class: Str, words: Str, anchor: Point, offsets: [Point]) -> Bool {
  half_size = vec2(drawing.text_width(words, type_size), type_size).scale(0.5)
  for offset in offsets {
    reach = offset.max_abs_component()
    to_edge = if reach == 0.0 { offset } else { offset.scale(1.0 / reach).times(half_size) }
    area = Area { centre: anchor + offset + to_edge, half_size }
    if @has_room_for(area) {
      @taken.push(area)
      @placed.push(drawing.text("label {class}", area.centre + vec2(0.0, 4.0), words))
      return true
    }
  }

  false
}

pub fn Labels.draw(self) -> Html { Html.join(@placed) }

fn Labels.has_room_for(self, area: Area) -> Bool {
  (area.centre.abs() + area.half_size).length() <= @radius
    and not @taken.any(other => other.overlaps(area))
}

fn Area.overlaps(self, other: Area) -> Bool {
  gap = (@centre - other.centre).abs() - @half_size - other.half_size
  gap.x < 0.0 and gap.y < 0.0
}

test "a label takes the first free side, or is left out" {
  var labels = Labels(100.0)
  for words in ["one", "two", "six"] {
    labels.add("town", words, vec2(0.0, 0.0), [vec2(5.0, 0.0), vec2(-5.0, 0.0)])
  }

  labels.add("town", "edge", vec2(90.0, 0.0), [vec2(5.0, 0.0)])
  labels.avoid(vec2(0.0, 50.0), 2.0)
  labels.add("town", "track", vec2(0.0, 50.0), [vec2(0.0, 0.0)])

  expect labels.draw().text() == """
    <text class='label town' x='14.2' y='4'>one</text>
    <text class='label town' x='-13.9' y='4'>two</text>

    """
}
