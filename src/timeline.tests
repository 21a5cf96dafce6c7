import ./samples { equatorial_sky, pass_at_zero }

test "the stretches share the bar by their lengths" {
  pass = pass_at_zero(equatorial_sky("80,0,\n80,30,\n100,30,\n100,0,"))
  svg = draw(pass, Zone { offset: 0 }).xml()
  expect svg.contains("<rect class='clear-bar' x='0' y='0' width='400.4'")
  expect svg.contains("<rect class='blocked-bar' x='400.4' y='0' width='215.6'")
  expect svg.contains(">{each("483 s", "260 s", "23:54", "00:06")}<")
}
