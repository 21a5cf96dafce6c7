// passcards finds when a satellite clears a measured skyline, lists its passes, and saves a card
// for each usable one.
import cli
import io
import system
import ./card
import ./options { Options }
import ./passes { Pass }
import ./schedule { Search }
import ./skyline { Skyline }

// Each case holds the message for the user.
type Failure = bad_input(Text) | not_written(Text)

fn read_skyline(path: Path, name: Str) -> Skyline {
  text = io.read_text(path) catch e { fail Failure.bad_input("{e.unquoted()}") }
  skyline.parse(text) catch e { fail Failure.bad_input("{name}: {e}") }
}

fn save_cards(folder: Path, search: Search, found: [Pass]) {
  usable = passes.usable(found, search.required)
  io.make_folders(folder)
  for index, pass in usable {
    io.save(
      "{folder}/{card.file_name(pass, search.zone)}",
      card.draw(search, pass, index + 1, usable.size),
    )
  }
}

fn run(given: Options) {
  search = given.search(read_skyline(given.skyline.path(), given.skyline.text()))
  found = search.find_passes() catch _ {
    fail Failure.bad_input(
      "the satellite stays up for over {schedule.overrun_days} days beyond the search, so it has no whole pass to follow"
    )
  }

  if given.out is some(out) {
    save_cards(out.path(), search, found) catch e { fail Failure.not_written("{e.unquoted()}") }
  }

  io.write_stdout(search.listing(found)) catch e {
    fail Failure.not_written("the list is incomplete: {e}")
  }
}

fn main() -> u8 {
  given = cli.read<Options>("passcards") catch e { return cli.report(e) }
  run(given) catch failure {
    (exit_code, message) = match failure {
      :bad_input(message) => (u8(2), message)
      :not_written(message) => (u8(3), message)
    }

    return io.report(exit_code, "passcards: {system.unquoted_line(message)}")
  }

  0
}
