// The command line: options that are out of range, missing or repeated.
import server/scenarios { run_command }
import ../main {
  eastward, in_nairobi, late_evening, on_equator, overhead, passcards, refusal, with_tool,
}

// Returns the options of `overhead`, without this one.
fn overhead_without(name: Str) -> Text {
  overhead.words()
    .list()
    .chunks(2)
    .filter(pair => pair[0] != name)
    .map(pair => pair.join(" "))
    .join(" ")
}

test "an option that's out of range is named" with scenarios {
  (name, value) = each(
    ("--altitude", "99"),
    ("--altitude", "NaN"),
    ("--altitude", "1e300"),
    ("--inclination", "181"),
    ("--node", "361"),
    ("--phase", "-361"),
    ("--latitude", "-91"),
    ("--longitude", "181"),
    ("--height", "9001"),
    ("--declination", "181"),
    ("--span", "0s"),
    ("--min-clear", "1500ms"),
    ("--start", "2027-01-07T18:00:00"),
  )
  with_tool(() => {
    expect refusal("{overhead_without(name)} {name} {value}").contains(name)
  })
}

test "the search stays inside the calendar" with scenarios {
  given = "{eastward} {on_equator} --skyline east.csv"
  with_tool(() => {
    search = each(
      "--start 9998-12-31T23:00:00Z --span 2h",
      "--start 0000-06-01T00:00:00Z --span 2h",
      "--start 2027-01-07T00:00:00Z --span 3000000d",
    )
    expect refusal("{given} {search}").contains("within the years 1 to 9998")
    expect passcards("{given} --start 0001-01-01T00:00:00Z --span 2h").exit_code == 0
    expect passcards("{given} --start 9998-12-31T22:00:00Z --span 2h").exit_code == 0
  })
}

test "without --tle, a circle is needed and --satellite is refused" with scenarios {
  with_tool(() => {
    expect refusal("{overhead} --satellite 5").contains("--satellite needs --tle")
    (given, missing) = each(("--altitude 500", "--inclination"), ("--inclination 0", "--altitude"))
    result = passcards("{given} {in_nairobi} {late_evening} --skyline roof.csv")
    expect result.exit_code == 2 and result.stderr.starts_with("passcards: {missing} is needed")
  })
}

test "an option that's given twice takes its last value" with scenarios {
  (name, value) = each(
    ("--altitude", "600"),
    ("--latitude", "5"),
    ("--start", "2027-01-07T03:00:00+03:00"),
    ("--span", "1m"),
    ("--skyline", "lost.csv"),
  )
  with_tool(() => {
    twice = run_command("{overhead} {name} {value}")
    expect twice == passcards("{overhead_without(name)} {name} {value}")
    expect twice != passcards(overhead)
  })
}
