import ./samples { equatorial_sky, library, pass_at_zero }
import ./shapes

test "the stretches share the bar by their lengths" {
  pass = pass_at_zero(equatorial_sky(library))
  svg = draw(pass, Zone { offset: 0 }).xml()
  expect svg.contains("<rect class='clear-bar' x='0' y='0' width='400.4'")
  expect svg.contains("<rect class='blocked-bar' x='400.4' y='0' width='215.6'")
  expect svg.contains(">{each("483 s", "260 s", "23:54", "00:06")}<")
}

// The pass lasts 743 seconds, and its first whole minute, 05:39, comes 11 seconds in.
test "each tick is at its minute, with the local time below it" {
  svg = draw(pass_at_zero(equatorial_sky("0,0,")), Zone { offset: 345 }).xml()
  ticks = shapes.find(svg, "path", "rim")
  labels = shapes.find(svg, "text", "small").filter(label => label.words.contains(":"))
  expect (ticks.size, labels.size) == (13, 13)
  for at, tick in ticks {
    x = 616.0 * F64(11 + 60 * at) / 743.0
    expect tick.runs()[0].all(point => point.x.is_near(x, 0.05))
    expect labels[at].centre().x.is_near(x, 0.05) and labels[at].words == "05:{39 + at}"
  }
}

test "each stretch's length is written on its own bar" {
  pass = pass_at_zero(equatorial_sky(library))
  (class, words, x) = each(("on-clear", "483 s", 200.2), ("on-blocked", "260 s", 508.2))
  labels = shapes.find(draw(pass, Zone { offset: 0 }).xml(), "text", class)
  expect labels.map(label => (label.words, label.centre().x)) == [(words, x)]
}
