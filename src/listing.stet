// The list of a search's passes that the command prints.
import unicode
import ./passes { Pass }
import ./satellite
import ./search { Search }

// Lists every pass, so that the students can see which ones just missed a card.
pub fn text(search: Search, found: [Pass]) -> Text {
  // Each pass gets one row, in order.
  claim before row(_, pass, _) { found.get(row.calls.size) == pass }
  claim row.calls.size == found.size

  // A row's number is its pass's place among the usable ones, which is the number on its card.
  claim before row(_, pass, card) {
    match card {
      some(number) => passes.usable(found, search.required).get(number - 1) == pass
      none => not pass.is_usable(search.required)
    }
  }

  if found.is_empty() {
    return "{satellite_line(search)}The satellite doesn't rise in that time.\n{hours_line(search)}"
  }

  var rows: List<List<Text>> = [
    ["Date", "Rise", "Set", "Peak", "Length", "Clear", "Blocked", "Unbroken", "Card"],
  ]
  var cards = 0
  for at, pass in found {
    // This count is why the list's numbers agree with the cards'.
    invariant cards == found[..at].count(earlier => earlier.is_usable(search.required))

    proof passes.place_among_usable(found, search.required, at)
    is_usable = pass.is_usable(search.required)
    if is_usable { cards += 1 }
    rows.push(row(search, pass, if is_usable { cards } else { none }))
  }

  columns =
    unicode.format_table(rows, [:left, :left, :left, :right, :right, :right, :right, :right])
  """
    {satellite_line(search)}{columns}
    {cards.with_noun("card", "cards")} from {found.size.with_noun("pass", "passes")}. A card needs {search.required} s clear without a break. Times are {search.zone.name()}.
    {hours_line(search)}{warning(search, found)}
    """
}

// A circle's list doesn't have this line, or the warning.
fn satellite_line(search: Search) -> Text {
  :elements(followed) = search.sky.orbit else return ""
  "{followed.title()}, elements of {followed.epoch_in(search.zone)}.\n\n"
}

fn hours_line(search: Search) -> Text {
  daily_hours = search.hours else return ""
  "Only {daily_hours.in_words()} each day was searched.\n"
}

fn warning(search: Search, found: [Pass]) -> Text {
  :elements(followed) = search.sky.orbit else return ""
  count = found.count(pass => followed.may_mistime(pass))
  if count == 0 { return "" }
  "Passes over {satellite.fresh_days} days from the epoch, which may be mistimed: {count}.\n"
}

fn row(search: Search, pass: Pass, card: Int?) -> List<Text> {
  [
    "{search.zone.date(pass.rise)}",
    search.zone.time(pass.rise),
    search.zone.time_since(pass.rise, pass.set),
    "{search.sky.look_at(search.sky.peak_of(pass)).whole_elevation()}°",
    "{pass.seconds()} s",
    "{pass.clear_seconds()} s",
    "{pass.blocked_seconds()} s",
    "{pass.longest_clear()} s",
    if card is some(number) { "{number}" } else { "none" },
  ]
}
