import ./earth
import ./orbit { Orbit }
import ./samples { equatorial_sky, pass_at_zero }
import ./sky { Sky }

fn card_at_zero(sky: Sky) -> Text {
  search = Search { sky, zone: Zone { offset: 180 }, from: 0, to: 1, required: 1 }
  draw(search, pass_at_zero(sky), 1, 1)
}

test "a card's name is told from other files" {
  name = file_name(pass_at_zero(equatorial_sky("0,0,")), Zone { offset: 180 })
  expect name == "pass-1970-01-01-025349.svg" and is_file_name(name)
  expect not is_file_name(each("", "pass-1970-01-01.svg", "my-{name}", "{name}.pdf"))
}

test "a pass that barely grazes the horizon can be drawn" {
  // The satellite is in range up to 22.048 degrees of latitude away.
  flat = equatorial_sky("0,0,")
  sky = Sky {
    ..flat,
    station: earth.Station(earth.Place { latitude: 22.0469, longitude: 0.0 }, 0.0),
  }

  expect pass_at_zero(sky).seconds() < 30
  expect not card_at_zero(sky).contains("NaN")
}

test "a card can be drawn at a pole, and for the lowest and highest orbits" {
  (altitude_km, latitude) = each((100.0, 90.0), (100.0, -90.0), (2000.0, 90.0), (1_500_000.0, 0.0))
  flat = equatorial_sky("0,10,")
  svg = card_at_zero(Sky {
    ..flat,
    orbit: Orbit { ..flat.orbit, altitude_km, inclination: 90.0, phase: latitude },
    station: earth.Station(earth.Place { latitude, longitude: 0.0 }, 0.0),
  })

  expect not svg.contains("NaN") and not svg.contains("Infinity")
  expect svg.contains("highest")
}

test "a card grows to hold a long table" {
  expect card_at_zero(equatorial_sky("0,0,")).contains(`width="1188" height="840"`)

  long_name = "very ".repeat(200)
  expect card_at_zero(equatorial_sky("0,10,{long_name}")).contains(`width="1188" height="1`)
}
