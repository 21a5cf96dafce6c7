// The command line.
import cli
import ./earth
import ./hours { Hours }
import ./local_time { ZonedTime }
import ./orbit { Circle, Orbit }
import ./search { Search }
import ./sky { Sky }
import ./skyline { Skyline }

// Space begins at 100 km, and beyond 1.5 million km the Sun would pull a satellite away.
type Altitude = F64 where 100.0 <= it <= 1_500_000.0, "has to be from 100 to 1500000 km"
type Inclination = F64 where 0.0 <= it <= 180.0, "has to be from 0 to 180"
type Angle = F64 where -360.0 <= it <= 360.0, "has to be from -360 to 360"
type Latitude = F64 where -90.0 <= it <= 90.0, "has to be from -90 to 90"
type EastOrWest = F64 where -180.0 <= it <= 180.0, "has to be from -180 to 180"
type Height = F64 where -500.0 <= it <= 9000.0, "has to be from -500 to 9000 m"

type WholeSeconds = Duration
  where it >= 1s and it.micros() % 1_000_000 == 0, "has to be whole seconds, and at least 1s"

// The starts of the years 1 and 9999. Dates go a year further each way, which leaves room for a
// pass that overruns the search.
const earliest_second = -62_135_596_800
const latest_second = 253_370_764_800

// Makes a pointing card for each pass of a satellite that clears your skyline. Angles are in
// degrees.
pub data Options {
  tle: cli.File?,  // a file of two-line element sets, in place of a circle's four options
  satellite: Text?,  // the name or the catalogue number to follow, if that file has several
  altitude: Altitude?,  // a circle's height above the equator (required without --tle)
  inclination: Inclination?,  // its tilt from the equator (required without --tle)
  node: Angle?,  // the right ascension of its ascending node (0 by default)
  phase: Angle?,  // how far past that node the satellite is at the start (0 by default)
  start: ZonedTime,  // as in 2027-01-07T18:00:00+03:00, whose offset the cards use
  span: WholeSeconds = 24h,  // how long to search
  // search only these hours of each day, in --start's offset. They may run overnight
  hours: Hours?,
  latitude: Latitude,  // where you stand, with south negative
  longitude: EastOrWest,  // where you stand, with west negative
  height: Height = 0.0,  // your height above sea level
  skyline: cli.File,  // a CSV file with the columns bearing, elevation and, if you like, name
  declination: EastOrWest = 0.0,  // how far east of true north your compass points
  min_clear: WholeSeconds = 2m,  // how long a pass has to stay clear, without a break
  out: cli.File?,  // the folder to save the cards in. Without it, the passes are only listed
  replace: Bool,  // delete the cards that an earlier run left in that folder
}
  where tle is not none or satellite is none, "--satellite needs --tle",
    tle is not none or altitude is not none, "--altitude is needed, unless you give --tle",
    tle is not none or inclination is not none, "--inclination is needed, unless you give --tle",
    tle is none or altitude is none, "--altitude can't be given with --tle",
    tle is none or inclination is none, "--inclination can't be given with --tle",
    tle is none or node is none, "--node can't be given with --tle",
    tle is none or phase is none, "--phase can't be given with --tle",
    earliest_second <= start.second <= latest_second - span.seconds(),
    "the search has to be within the years 1 to 9998"

pub Options is cli.Cli {
  tle as "--tle FILE"
  satellite as "--satellite NAME"
  altitude as "--altitude KM"
  inclination as "--inclination DEGREES"
  node as "--node DEGREES"
  phase as "--phase DEGREES"
  start as "--start TIME"
  hours as "--hours HH:MM-HH:MM"
  latitude as "--latitude DEGREES"
  longitude as "--longitude DEGREES"
  height as "--height METRES"
  declination as "--declination DEGREES"
  out as "-o --out FOLDER"
}

pub fn Options.circle(self) -> Circle {
  require @tle is none

  Circle {
    altitude_km: @altitude else panic("a circle has an altitude"),
    inclination: @inclination else panic("a circle has an inclination"),
    node: @node else 0.0,
    phase: @phase else 0.0,
    epoch: @start.second,
  }
}

pub fn Options.search(self, take orbit: Orbit, take outline: Skyline) -> Search {
  from = @start.second
  place = earth.Place { latitude: @latitude, longitude: @longitude }
  sky = Sky {
    orbit,
    station: earth.Station(place, @height / 1000.0),
    skyline: outline,
    declination: @declination,
  }

  Search {
    sky,
    zone: @start.zone,
    from,
    to: from + @span.seconds(),
    hours: @hours,
    required: @min_clear.seconds(),
  }
}
