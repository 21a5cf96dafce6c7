// What the tests in command/ share. They run the whole command, and have a file for each subject.
import server/scenarios { CommandResult, read_file, run_command, write_file }
import ./samples { library }

// The satellite flies east along the equator, and is over longitude 0 at midnight. It comes round
// again every 6,077 seconds. The Library in east.csv hides the end of each pass.
pub const eastward = "--altitude 500 --inclination 0 --node 106.336"
pub const on_equator = "--latitude 0 --longitude 0"
pub const two_hours = "--start 2027-01-07T00:00:00Z --span 2h"
pub const overhead = "{eastward} {on_equator} {two_hours} --skyline east.csv"
pub const first_card = "cards/pass-2027-01-06-235349.svg"
pub const second_card = "cards/pass-2027-01-07-013507.svg"

// It's geostationary, over longitude 0.
pub const hovering = "--altitude 35786 --inclination 0 --node 106.336"

// These are the README's place, circle and searches.
pub const in_nairobi = "--latitude -1.2795 --longitude 36.8165 --height 1680"
pub const polar = "--altitude 550 --inclination 97.6 --node 93 --phase 20"
pub const late_evening = "--start 2027-01-07T22:30:00+03:00"
pub const day_from_six = "--start 2027-01-07T18:00:00+03:00 --span 24h"
pub const nairobi_roof: Str = embed "../examples/nairobi-roof.csv"

pub const tank = "262,4,\n262,36,Water tank\n274,36,Water tank\n274,5,\n"

pub const campus = """
  bearing,elevation,name
  0,4,
  22,5,
  22,27,Library
  51,29,Library
  51,6,
  138,6,
  138,48,University tower
  156,48,University tower
  156,11,
  {tank}
  """

// Runs the scene on a simulated machine that has the real main.
pub fn with_tool(scene: fn()) {
  east = "bearing,elevation,name\n{library}\n"
  scenarios.run(main, autostart: false, files: [("east.csv", east)], scene)
}

// No option may override another, so that a test shows what it runs.
pub fn passcards(arguments: Str) -> CommandResult {
  names = arguments.words().filter(word => word.starts_with("--"))
  expect names.all(name => names.count(other => other == name) == 1)
  run_command(arguments)
}

pub fn refusal(arguments: Str) -> Text {
  result = passcards(arguments)
  expect result.exit_code == 2 and result.stdout == ""
  result.stderr
}

// Follows one of these sets, and saves its cards.
pub fn follow(
  sets: Str,
  arguments: Str,
  place: Str = in_nairobi,
  readings: Str = campus,
) -> CommandResult {
  write_file("roof.csv", readings)
  write_file("orbit.tle", sets)
  passcards("--tle orbit.tle {place} --skyline roof.csv --out cards {arguments}")
}

pub fn saved_card(stamp: Str) -> Text {
  read_file("cards/pass-{stamp}.svg") else panic("there's a card")
}
