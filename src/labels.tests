import ./samples { name_from }
import ./shapes

test "a label of any name keeps off the point that it's beside" (runs: List<(u8, u8)>) {
  var labels = Labels(10_000.0)
  labels.add("landmark", name_from(runs), vec2(0.0, 0.0), [vec2(1.0, 0.0)])
  [label] = shapes.find(labels.draw().xml(), "text", "label") else panic("there's room")
  expect label.centre().x - label.width(11.0) / 2.0 > 0.0
}
