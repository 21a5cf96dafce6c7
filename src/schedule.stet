// The passes of one search, and the list of them that the command prints.
import unicode
import ./local_time { Zone }
import ./passes { Pass, Required, Second }
import ./sky { Sky }

// How far beyond either end of the search a pass is followed. There has to be a limit, since a
// geostationary satellite never sets.
pub const overrun_days = 7

pub data Search { sky: Sky, zone: Zone, from: Second, to: Second, required: Required }
  where from < to

pub fn Search.find_passes(self) -> List<Pass> {
  passes.find(@from, @to, overrun_days * 86_400, second => @sky.sight_at(second))
}

// Lists every pass, so that the students can see which ones just missed a card.
pub fn Search.listing(self, found: [Pass]) -> Text {
  if found.is_empty() { return "The satellite doesn't rise in that time.\n" }

  var rows: List<List<Text>> = [
    ["Date", "Rise", "Set", "Peak", "Length", "Clear", "Blocked", "Unbroken", "Card"],
  ]
  var cards = 0
  for pass in found {
    is_usable = pass.is_usable(@required)
    if is_usable { cards += 1 }
    rows.push([
      "{@zone.date(pass.rise)}",
      @zone.time(pass.rise),
      @zone.time_since(pass.rise, pass.set),
      "{@sky.look_at(@sky.peak_of(pass)).whole_elevation()}°",
      "{pass.seconds()} s",
      "{pass.clear_seconds()} s",
      "{pass.blocked_seconds()} s",
      "{pass.longest_clear()} s",
      if is_usable { "{cards}" } else { "none" },
    ])
  }

  columns =
    unicode.format_table(rows, [:left, :left, :left, :right, :right, :right, :right, :right])
  """
    {columns}
    {cards.with_noun("card", "cards")} from {found.size.with_noun("pass", "passes")}. A card needs {@required} s clear without a break. Times are {@zone.name()}.

    """
}
