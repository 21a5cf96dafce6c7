// passcards finds when a satellite clears a measured skyline, lists its passes, and saves a card
// for each usable one.
import cli
import io
import system
import ./card_folder { HasEarlierCards }
import ./catalogue
import ./listing
import ./options { Options }
import ./orbit { Orbit }
import ./passes { Pass }
import ./satellite { Satellite }
import ./search { Search, overrun_days }
import ./skyline { Skyline }
import ./skyline_file
import ./tle

// So the claims of `run` cover all that the program does to files.
claim never uses files except [run]

// Each case holds the message for the user.
type Failure = bad_input(Text) | not_written(Text)

fn read_skyline(path: Path, name: Str) -> Skyline {
  text = io.read_text(path) catch e { fail Failure.bad_input("{e.unquoted()}") }
  skyline_file.parse(text) catch e { fail Failure.bad_input("{name}: {e}") }
}

fn read_orbit(given: Options) -> Orbit {
  file = given.tle else return :circle(given.circle())
  contents = io.read(file.path()) catch e { fail Failure.bad_input("{e.unquoted()}") }
  sets = tle.parse(contents) catch e { fail Failure.bad_input("{file.text()}: {e}") }
  chosen = catalogue.choose(
    sets,
    given.satellite,
    Moment.from_seconds(given.start.second),
  ) catch e {
    fail Failure.bad_input("{file.text()}: {e}")
  }

  :elements(Satellite(sets[chosen]))
}

// A set's limits come first, since SGP4 gives nonsense beyond them.
fn find_within_limits(search: Search) -> List<Pass> {
  if search.sky.orbit is :elements(followed) {
    followed.check_search(search.from, search.to) catch e {
      fail Failure.bad_input(followed.explain(e, search.zone))
    }
  }

  found = search.find_passes() catch _ {
    fail Failure.bad_input(
      "the satellite stays up for over {overrun_days} days beyond the search, so it has no whole pass to follow"
    )
  }

  if search.sky.orbit is :elements(followed) {
    for pass in found {
      followed.check_pass(pass) catch e { fail Failure.bad_input(followed.explain(e, search.zone)) }
    }
  }

  found
}

spec fn was_found(search: Search, found: [Pass]) -> Bool {
  any Search.find_passes(searched) returned answer {
    identical(searched, search) and search.keep_to_hours(answer) == found
  }
}

spec fn is_as_given(orbit: Orbit, given: Options) -> Bool {
  match orbit {
    :circle(circle) => given.tle is none
      and given.altitude is some(altitude)
      and given.inclination is some(inclination)
      and identical(circle.altitude_km, altitude)
      and identical(circle.inclination, inclination)
      and identical(circle.node, given.node else 0.0)
      and identical(circle.phase, given.phase else 0.0)
      and circle.epoch == given.start.second
    :elements(_) => given.tle is not none
  }
}

spec fn was_chosen(set: tle.ElementSet, given: Options) -> Bool {
  any catalogue.choose(sets, wanted, start) returned at {
    identical(sets.get(at), some(set))
      and wanted == given.satellite
      and start.micros() == given.start.second * 1_000_000
      and was_read(sets, given)
  }
}

spec fn was_read(sets: [tle.ElementSet], given: Options) -> Bool {
  any io.read(path, _) returned contents {
    given.tle is some(file)
      and identical(path, file.path())
      and any tle.parse(parsed) returned answer {
        parsed == contents and identical(answer[..], sets)
      }
  }
}

spec fn is_within_limits(search: Search, found: [Pass]) -> Bool {
  :elements(followed) = search.sky.orbit else return true
  followed.can_serve(search.from, search.to)
    and every pass in found { followed.stays_aloft(pass.rise - 1, pass.set + 1) }
}

fn run(given: Options) {
  claim if not given.replace { io.remove never called }
  claim never uses files except [files.read, card_folder.save]

  // There's one search, for the time that was asked for.
  claim Search.find_passes.calls.size <= 1
  claim before Search.find_passes(search) {
    search.from == given.start.second
      and search.to == given.start.second + given.span.seconds()
      and search.hours == given.hours
      and search.required == given.min_clear.seconds()
      and search.zone == given.start.zone
  }

  // It's of the orbit, the place and the compass that were given.
  claim before Search.find_passes(search) {
    is_as_given(search.sky.orbit, given)
      and identical(search.sky.station.place.latitude, given.latitude)
      and identical(search.sky.station.place.longitude, given.longitude)
      and identical(search.sky.declination, given.declination)
  }

  // A set is the one that was chosen from the file that was named, for this satellite and start.
  claim before Search.find_passes(search) {
    if search.sky.orbit is :elements(followed) { was_chosen(followed.set, given) }
  }

  // Nothing is saved or listed beyond a set's limits.
  claim before card_folder.save(_, search, found, _) { is_within_limits(search, found) }
  claim before listing.text(search, found) { is_within_limits(search, found) }

  // Nor do the hours let a run off, when it's a pass outside them that breaks the limits.
  claim if succeeds {
    any Search.find_passes(search) returned all_day { is_within_limits(search, all_day) }
  }

  // A refusal prints no list, and neither removes a file nor saves one.
  claim if fails Failure.bad_input(_) {
    io.write_stdout never called and io.remove never called and io.save never called
  }

  // The cards go in the folder that was named, and only replace others if that was asked for.
  claim before card_folder.save(folder, _, _, may_replace) {
    given.out is some(out) and identical(folder, out.path()) and may_replace == given.replace
  }

  // The cards and the list are both of just the passes that it found within the hours.
  claim before card_folder.save(_, search, found, _) { was_found(search, found) }
  claim before listing.text(search, found) { was_found(search, found) }
  claim if succeeds and given.out is not none { card_folder.save returned _ }
  claim if succeeds {
    any listing.text(_, _) returned list { io.printed() == list.bytes }
  }

  search = given.search(read_orbit(given), read_skyline(given.skyline.path(), given.skyline.text()))

  // The hours come last, so that they can't hide a reason to refuse the run.
  found = search.keep_to_hours(find_within_limits(search))

  if given.out is some(out) {
    card_folder.save(out.path(), search, found, given.replace) catch e {
      fail match e {
        HasEarlierCards(_) => Failure.bad_input(
          "{out.text()} has cards from an earlier run. Add --replace to delete them, or choose another folder"
        )
        io.Error(reason) => Failure.not_written("{reason.unquoted()}")
      }
    }
  }

  io.write_stdout(listing.text(search, found)) catch e {
    fail Failure.not_written("the list is incomplete: {e}")
  }
}

fn main() -> u8 {
  given = cli.read<Options>("passcards") catch e { return cli.report(e) }
  run(given) catch failure {
    (exit_code, message) = match failure {
      :bad_input(message) => (u8(2), message)
      :not_written(message) => (u8(3), message)
    }

    return io.report(exit_code, "passcards: {system.unquoted_line(message)}")
  }

  0
}
