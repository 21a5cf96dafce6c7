"""Draws random surveys and runs the built program on them, for cross_check.py and hours_check.py."""
import csv
import datetime
import os
import random
import subprocess
from math import degrees, floor, pi, sqrt

from sky_model import SetSurvey, Survey, sidereal_angle


def usual_survey(rng):
    given = dict(altitude=rng.uniform(400, 1500), inclination=rng.uniform(50, 130),
                 node=rng.uniform(0, 360), phase=rng.uniform(0, 360),
                 latitude=rng.uniform(-70, 70), longitude=rng.uniform(-180, 180),
                 height=rng.uniform(0, 3000), declination=rng.uniform(-20, 20))
    start = rng.randrange(1_700_000_000, 2_000_000_000)
    zone = datetime.timezone(datetime.timedelta(minutes=rng.choice([180, 0, -210, 345])))
    required = rng.choice([1, 60, 120, 300])
    readings = [(15 * rng.randrange(24), rng.uniform(0, 35), "<Tom & Jo's>") for _ in range(14)]
    readings.sort(key=lambda reading: reading[0])
    return Survey(given, start, 12 * 3600, zone, required, readings)


def odd_skyline(rng):
    """Has walls, masts, gaps down to the horizon, and north as both 0 and 360."""
    bearings = {rng.randrange(3600) / 10 for _ in range(rng.choice([1, 2, 5, 20, 60]))}
    bearings |= set(rng.choice([[], [], [0], [360], [0, 360]]))
    tallest = rng.choice([10, 30, 60])

    def reading(bearing):
        elevation = rng.choices([0, 90, round(rng.uniform(0, tallest), 1)], [3, 1, 16])[0]
        return bearing, elevation, rng.choice(["", "", "Library", "Hall, east", "Ngöng", '"A" & <B>'])

    most = 1 if len(bearings) == 1 else 3
    return [reading(b) for b in sorted(bearings) for _ in range(rng.randint(1, most))]


def odd_survey(rng, lowest, highest, span):
    """Draws from the whole range of each option, and leans towards its ends."""
    def within(low, high, *others):
        return rng.choice([low, high, *others]) if rng.random() < 0.25 else rng.uniform(low, high)

    given = dict(altitude=within(lowest, highest), inclination=within(0, 180, 90),
                 node=within(-360, 360), phase=within(-360, 360),
                 latitude=within(-90, 90, 0), longitude=within(-180, 180),
                 height=within(-500, 9000), declination=within(-180, 180, 0))
    if highest < 2000:  # A low satellite is only seen from under its orbit.
        given["latitude"] *= min(given["inclination"], 180 - given["inclination"]) / 90

    start = int(within(-62_000_000_000, 253_000_000_000, -3600, 1_800_000_000))
    zone = datetime.timezone(datetime.timedelta(minutes=rng.randrange(-1439, 1440)))
    return Survey(given, start, span, zone, rng.choice([1, 30, 120, 600]), odd_skyline(rng))


def circling_survey(rng):
    """From the far north, a distant satellite goes round the sky for days before it sets."""
    survey = odd_survey(rng, 250_000, 250_000, 3600)
    survey.given.update(inclination=60, phase=90, latitude=80)
    return survey


def hovering_survey(rng):
    """A geostationary satellite hangs over the station."""
    survey = odd_survey(rng, 35_786, 35_786, 3600)
    node = degrees(sidereal_angle(survey.start))
    survey.given.update(inclination=0, node=node, phase=0, latitude=0, longitude=0)
    return survey


def touching_survey(rng):
    """Each pass rises along a wall's edge, crosses the zenith and sets along another edge."""
    survey = odd_survey(rng, 100, 1500, 6 * 3600)
    declination = rng.choice([0, 90, -90, rng.randrange(-1800, 1800) / 10])
    survey.given.update(inclination=rng.choice([0, 180]), latitude=0, declination=declination)
    survey.readings += [(round((track - declination) % 360, 1), rng.uniform(0, 80), name)
                        for track in (90, 270) for name in ("Wall", "Field")]
    survey.readings.sort(key=lambda reading: reading[0])
    return survey


def set_survey(rng, perigees, eccentricities, days):
    """Draws a set from any year, and a search that starts up to so many days to either side."""
    eccentricity = round(rng.choice(eccentricities) * rng.uniform(0.5, 1), 7)
    axis = (6378.135 + rng.uniform(*perigees)) / (1 - eccentricity)
    turns = round(86400 / (2 * pi) * sqrt(398600.8 / axis**3), 8)
    inclination = rng.choice([0, 180, *(round(rng.uniform(0, 180), 4) for _ in range(10))])
    node, perigee, anomaly = (round(rng.uniform(0, 360), 4) for _ in range(3))
    bstar = rng.randrange(-1000, 9000) / 1e7

    given = dict(latitude=rng.uniform(-1, 1) * min(inclination, 180 - inclination),
                 longitude=rng.uniform(-180, 180), height=rng.uniform(0, 3000),
                 declination=rng.uniform(-20, 20))
    zone = datetime.timezone(datetime.timedelta(minutes=rng.randrange(-1439, 1440)))
    fields = [6 * 3600, zone, rng.choice([1, 30, 120]), odd_skyline(rng),
              rng.randint(1957, 2056), rng.randrange(10**8, 366 * 10**8),
              (inclination, node, eccentricity, perigee, anomaly, turns, bstar)]
    start = floor(SetSurvey(given, 0, *fields).epoch) + int(86400 * rng.uniform(-days, days))
    return SetSurvey(given, start, *fields)


def as_typed(rng, readings):
    """People capitalise a header as they like, and may leave off a nameless row's last comma."""
    header = [rng.choice([name, name.title(), name.upper()])
              for name in ["bearing", "elevation", "name"]]
    return [header, *(row if row[2] or rng.random() < 0.5 else row[:2] for row in readings)]


def run_program(folder, survey, first_reading, *more_options):
    readings = survey.readings[first_reading:] + survey.readings[:first_reading]
    with open(f"{folder}.csv", "w", encoding="utf-8", newline="") as file:
        csv.writer(file).writerows(as_typed(random.Random(folder), readings))

    options = [f"--{name}={value}" for name, value in survey.given.items()]
    if isinstance(survey, SetSurvey):
        with open(f"{folder}.tle", "w", encoding="utf-8") as file:
            file.write(survey.file())
        options.append(f"--tle={folder}.tle")

    return subprocess.run(
        [os.environ["PROGRAM"], *options, *more_options,
         "--start", survey.local(survey.start).isoformat(), "--span", f"{survey.span}s",
         "--min-clear", f"{survey.required}s", "--skyline", f"{folder}.csv", "--out", folder],
        capture_output=True, encoding="utf-8")
