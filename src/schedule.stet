// The passes of one search, and the list of them that the command prints.
import unicode
import ./hours { Hours }
import ./local_time { Zone }
import ./passes { Pass, Required, Second }
import ./satellite
import ./sky { Sky }

// How far beyond either end of the search a pass is followed. There has to be a limit, since a
// geostationary satellite never sets.
pub const overrun_days = 7

pub data Search {
  sky: Sky,
  zone: Zone,
  from: Second,
  to: Second,
  hours: Hours? = none,
  required: Required,
} where from < to

pub fn Search.find_passes(self) -> List<Pass> {
  // These say of the real sky and the search's own ends what `passes.find` says of any.
  claim if succeeds {
    every pass in result {
      passes.is_whole(pass, second => @sky.sight_at(second))
        and passes.is_faithful(pass, second => @sky.sight_at(second))
        and pass.rise < @to
        and pass.set > @from
    }
  }

  claim if succeeds { passes.is_in_order(result) }
  claim if succeeds {
    every second in @from..@to {
      @sky.sight_at(second) == :below_horizon
        or any pass in result { pass.rise <= second < pass.set }
    }
  }

  // It's refused if, and only if, the satellite stays up for over a week beyond one end.
  claim if succeeds {
    every pass in result { @from - 604_800 <= pass.rise and pass.set <= @to + 604_800 }
  }

  claim if fails {
    passes.stays_up(@from - 604_801, @from, second => @sky.sight_at(second))
      or passes.stays_up(@to - 1, @to + 604_800, second => @sky.sight_at(second))
  }

  passes.find(@from, @to, overrun_days * 86_400, second => @sky.sight_at(second))
}

// Returns the passes that have a second in both the search and its hours. None is cut short.
pub fn Search.keep_to_hours(self, take found: List<Pass>) -> List<Pass> {
  claim if @hours is none { result == found }
  claim every pass in result { found.has(pass) }
  claim if passes.is_in_order(found) { passes.is_in_order(result) }
  claim if @hours is some(open) {
    every pass in found {
      result.has(pass) == any second in pass.rise..pass.set {
        @from <= second < @to and open.include(@zone, second)
      }
    }
  }

  open = @hours else return found
  found.filter(pass => open.overlap(@zone, max(pass.rise, @from), min(pass.set, @to)))
}

// Lists every pass, so that the students can see which ones just missed a card.
pub fn Search.listing(self, found: [Pass]) -> Text {
  // Each pass gets one row, in order.
  claim before Search.row(_, pass, _) { found.get(Search.row.calls.size) == pass }
  claim Search.row.calls.size == found.size

  // A row's number is its pass's place among the usable ones, which is the number on its card.
  claim before Search.row(_, pass, card) {
    match card {
      some(number) => passes.usable(found, @required).get(number - 1) == pass
      none => not pass.is_usable(@required)
    }
  }

  if found.is_empty() {
    return "{@opening()}The satellite doesn't rise in that time.\n{@hours_line()}"
  }

  var rows: List<List<Text>> = [
    ["Date", "Rise", "Set", "Peak", "Length", "Clear", "Blocked", "Unbroken", "Card"],
  ]
  var cards = 0
  for at, pass in found {
    // This count is why the list's numbers agree with the cards'.
    invariant cards == found[..at].count(earlier => earlier.is_usable(@required))

    proof passes.place_among_usable(found, @required, at)
    is_usable = pass.is_usable(@required)
    if is_usable { cards += 1 }
    rows.push(@row(pass, if is_usable { cards } else { none }))
  }

  columns =
    unicode.format_table(rows, [:left, :left, :left, :right, :right, :right, :right, :right])
  """
    {@opening()}{columns}
    {cards.with_noun("card", "cards")} from {found.size.with_noun("pass", "passes")}. A card needs {@required} s clear without a break. Times are {@zone.name()}.
    {@hours_line()}{@warning(found)}
    """
}

// A circle's list has no opening, and no warning.
fn Search.opening(self) -> Text {
  :elements(followed) = @sky.orbit else return ""
  "{followed.title()}, elements of {followed.epoch_in(@zone)}.\n\n"
}

fn Search.hours_line(self) -> Text {
  open = @hours else return ""
  "Only {open.in_words()} each day was searched.\n"
}

fn Search.warning(self, found: [Pass]) -> Text {
  :elements(followed) = @sky.orbit else return ""
  count = found.count(pass => followed.may_mistime(pass))
  if count == 0 { return "" }
  "Passes over {satellite.fresh_days} days from the epoch, which may be mistimed: {count}.\n"
}

fn Search.row(self, pass: Pass, card: Int?) -> List<Text> {
  [
    "{@zone.date(pass.rise)}",
    @zone.time(pass.rise),
    @zone.time_since(pass.rise, pass.set),
    "{@sky.look_at(@sky.peak_of(pass)).whole_elevation()}°",
    "{pass.seconds()} s",
    "{pass.clear_seconds()} s",
    "{pass.blocked_seconds()} s",
    "{pass.longest_clear()} s",
    if card is some(number) { "{number}" } else { "none" },
  ]
}
