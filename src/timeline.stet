// A bar that shows a pass's clear and blocked stretches from left to right.
import markup
import vectors { vec2 }
import ./drawing { path, rectangle, text }
import ./local_time { Zone }
import ./passes { Pass }
import ./pointing

pub const width = 616.0
const height = 20.0

// The room that each character of a label such as 23:55 needs.
const character_width = 7.2

// The bar's top left corner is at the origin.
pub fn draw(pass: Pass, zone: Zone) -> Html {
  var parts = List<Html>()
  for stretch in pass.stretches {
    left = across(pass, stretch.start)
    length = across(pass, stretch.end) - left
    kind = if stretch.is_clear { "clear" } else { "blocked" }
    parts.push(rectangle("{kind}-bar", vec2(left, 0.0), vec2(length, height)))

    seconds = "{stretch.seconds()} s"
    if length >= 6.5 * F64(seconds.size) {
      parts.push(text("small middle strong on-{kind}", vec2(left + length / 2.0, 14.0), seconds))
    }
  }

  // No label is longer than one at the very end would be.
  label_width = character_width * F64(pointing.mark_label(pass, zone, pass.set).size)
  var free_from = 0.0
  for second in pointing.marks(pass, zone) {
    x = across(pass, second)
    parts.push(path("rim", [[vec2(x, height), vec2(x, height + 4.0)]]))
    if x >= free_from {
      label = pointing.mark_label(pass, zone, second)
      parts.push(text("small middle", vec2(x, height + 16.0), label))
      free_from = x + label_width
    }
  }

  Html.join(parts)
}

fn across(pass: Pass, second: Int) -> F64 { width * F64(second - pass.rise) / F64(pass.seconds()) }
