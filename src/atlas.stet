// Shores and towns for the map. They were sketched by hand, and are only good enough to get one's
// bearings: Africa is the most detailed, and small islands are missing.
import csv
import ./earth { Place }

pub data Town { name: Text, latitude: F64, longitude: F64 }
Town is csv.Csv

// Each shore runs clockwise around a piece of land or a lake.
pub data Shore { name: Text, places: List<Place> }

const coasts_text: Str = embed "atlas/coasts.txt"
const towns_text: Str = embed "atlas/towns.csv"

pub const shores: List<Shore> = read_shores()

// Where labels compete for room, the earlier town wins.
pub const towns: List<Town> = read_towns()

// In the file, a shore is `# NAME` on a line, and then pairs of LONGITUDE,LATITUDE.
fn read_shores() -> List<Shore> {
  coasts_text.split('#').filter(entry => not entry.is_empty()).map(entry => {
    (name, some(pairs)) = entry.cut('\n') else panic("a shore has points")
    Shore {
      name: name.trim(),
      places: pairs.words().map(pair => read_place(pair) else panic("a point is two numbers")),
    }
  })
}

fn read_place(pair: Str) -> Place? {
  (longitude, latitude) = pair.cut(',')
  Place { latitude: try (try latitude).to_float(), longitude: try longitude.to_float() }
}

fn read_towns() -> List<Town> {
  csv.decode<Town>(towns_text, ',') catch _ { panic("towns.csv is valid") }
}

pub fn Town.place(self) -> Place { Place { latitude: @latitude, longitude: @longitude } }

// A dropped sign or digit would make a long jump.
test "each shore moves in short steps" {
  for shore in shores {
    for at, place in shore.places {
      next = shore.places[(at + 1) % shore.places.size]
      expect place.up().dot(next.up()).acos().to_degrees() < 15.0
    }
  }
}

expect towns[0].place() == Place { latitude: -1.3, longitude: 36.8 }
