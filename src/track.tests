import ./samples { clear_pass }

// Seen from a pole, a distant satellite goes round the sky once a day.
fn circling(second: Int) -> Point { drawing.polar(F64(second) / 240.0, 270.0) }

test "a track that goes round for days doesn't cut corners" {
  [leg] = Track(clear_pass(0, 10 * 86_400), Zone { offset: 0 }, circling).legs
    else panic("it's all clear")
  for at in 1..leg.points.size {
    expect leg.points[at - 1].mix(leg.points[at], 0.5).length() > 269.9
  }
}
