// A sky is drawn with a character for each second from 0: `.` is below the horizon, `#` is blocked
// and `o` is clear.
fn sight_in(sky: Str, second: Int) -> Sight {
  match sky.get(second) {
    some('o') => :clear
    some('#') => :blocked
    else => :below_horizon
  }
}

fn found(sky: Str, from: Second, to: Second, overrun: Size = 100) -> List<Pass> {
  find(from, to, overrun, second => sight_in(sky, second))
}

fn spans(passes: [Pass]) -> List<(Int, Int)> { passes.map(pass => (Int(pass.rise), Int(pass.set))) }

test "a pass is split where the satellite goes behind something" {
  [pass] = found("..##ooo#o..", 0, 11) else panic("there's one pass")
  expect pass.stretches.map(stretch => (stretch.seconds(), stretch.is_clear))
    == [(2, false), (3, true), (1, false), (1, true)]
  expect (pass.seconds(), pass.clear_seconds(), pass.blocked_seconds()) == (7, 4, 3)
}

test "a pass that's under way at either end of the search is whole" {
  expect spans(found(".ooo.#.ooo.", 3, 8)) == [(1, 4), (5, 6), (7, 10)]
  expect spans(found(".ooooo.", 3, 4)) == [(1, 6)]
}

test "a pass that only touches the search is left out" {
  expect spans(found(".ooo.#.ooo.", 4, 7)) == [(5, 6)]
  expect found("", 0, 10).is_empty()
}

test "a pass is followed as far as the overrun, and no further" {
  expect spans(found(".ooooo.", 3, 4, overrun: 2)) == [(1, 6)]
  expect found("oooooo.", 3, 4, overrun: 2) fails EndlessPass {}
  expect found(".oooooo", 3, 4, overrun: 2) fails EndlessPass {}
}

test "a card needs the required time, without a break" {
  passes = found("oo.ooo.oo#oo.####.#oooo#", 0, 24)
  expect spans(usable(passes, 3)) == [(3, 6), (18, 24)]
  expect spans(usable(passes, 1)) == [(0, 2), (3, 6), (7, 12), (18, 24)]
  expect usable(passes, 5).is_empty()
}

table Mark | text: Str {
  below    | "."
  blocked  | "#"
  clear    | "o"
}

test "the passes are the pieces between the dots" (marks: List<Mark>) {
  sky = marks.map(mark => mark.text).join("")
  expected = sky.split('.').filter(piece => not piece.is_empty())
  expect found(sky, 0, sky.size + 1).map(pass => (pass.clear_seconds(), pass.blocked_seconds()))
    == expected.map(piece => (Int(piece.count("o")), Int(piece.count("#"))))
}
