#!/usr/bin/env python3
"""Compares the built program's list and cards with a plain model, on seeded random surveys.

The model shares no method with the program. It keeps the satellite in axes that are fixed to the
stars and moves the station, and it gets angles from the astronomer's hour-angle formulas.
"""
import datetime
import itertools
import math
import os
import random
import subprocess
import xml.etree.ElementTree as ElementTree
from math import asin, atan, atan2, cos, degrees, hypot, radians, sin, tan

EQUATOR_KM, POLE_KM = 6378.137, 6356.752314245
SPAN = 12 * 3600


def sidereal_angle(second):
    centuries = (second / 86400 - 10957.5) / 36525
    return radians((67310.54841 + (876600 * 3600 + 8640184.812866) * centuries) % 86400 / 240)


def look(given, second):
    """Returns the compass bearing, the elevation and the range."""
    radius = EQUATOR_KM + given["altitude"]
    along = radians(given["phase"]) + math.sqrt(398600.4418 / radius**3) * (second - given["epoch"])
    tilt, latitude = radians(given["inclination"]), radians(given["latitude"])
    north = asin(sin(tilt) * sin(along))
    ascension = radians(given["node"]) + atan2(cos(tilt) * sin(along), cos(along))

    local = sidereal_angle(second) + radians(given["longitude"])
    reduced = atan(POLE_KM / EQUATOR_KM * tan(latitude))
    from_axis = EQUATOR_KM * cos(reduced) + given["height"] / 1000 * cos(latitude)
    x = radius * cos(north) * cos(ascension) - from_axis * cos(local)
    y = radius * cos(north) * sin(ascension) - from_axis * sin(local)
    z = radius * sin(north) - POLE_KM * sin(reduced) - given["height"] / 1000 * sin(latitude)

    hour, rise = local - atan2(y, x), atan2(z, hypot(x, y))
    elevation = asin(sin(latitude) * sin(rise) + cos(latitude) * cos(rise) * cos(hour))
    bearing = 180 + degrees(atan2(sin(hour), cos(hour) * sin(latitude) - tan(rise) * cos(latitude)))
    return (bearing - given["declination"]) % 360, degrees(elevation), hypot(x, y, z)


def roof(readings, bearing):
    ring = [(b + lap, e) for lap in (-360, 0, 360) for b, e in readings]
    return next(low + (high - low) * (bearing - left) / (right - left)
                for (left, low), (right, high) in zip(ring, ring[1:]) if left <= bearing < right)


def model_passes(given, readings):
    """Returns the rise of each pass, with an `o` for each clear second and a `#` for each other."""
    def sight(second):
        bearing, elevation, _ = look(given, second)
        return "." if elevation <= 0 else "o" if elevation > roof(readings, bearing) else "#"

    start = given["epoch"]
    sights = [(second, sight(second)) for second in range(start - 3000, start + SPAN + 3000)]
    runs = [list(run) for up, run in itertools.groupby(sights, lambda s: s[1] != ".") if up]
    return [(run[0][0], "".join(mark for _, mark in run))
            for run in runs if run[-1][0] >= start and run[0][0] < start + SPAN]


def with_class(element, name):
    return [each for each in element.iter() if name in each.get("class", "").split()]


def check_card(path, given, zone, rise, sights):
    card = ElementTree.parse(path).getroot()
    midnight = int(datetime.datetime.fromtimestamp(rise, zone)
                   .replace(hour=0, minute=0, second=0).timestamp())
    end = rise + len(sights)
    minutes = [second for second in range(rise, end) if second % 60 == 0]
    changes = [rise + i for i in range(1, len(sights)) if sights[i] != sights[i - 1]]

    [table] = with_class(card, "table")
    rows = with_class(table, "row")[1:]
    shades = [each.get("class") for each in table if each.tag.endswith("rect")]
    seconds = []
    for row, shade in zip(rows, shades, strict=True):
        time, bearing, elevation, distance = [cell.text for cell in row][:4]
        hour, minute, second = map(int, time[:8].split(":"))
        second += midnight + 3600 * hour + 60 * minute + (86400 if time[8:] == "+1d" else 0)
        expected = look(given, second)
        assert abs((int(bearing[:-1]) - expected[0] + 180) % 360 - 180) <= 0.5001, (path, time)
        assert abs(int(elevation[:-1]) - expected[1]) <= 0.5001, (path, time)
        assert abs(int(distance[:-3]) - expected[2]) <= 0.5001, (path, time)
        state = {"o": "clear", "#": "blocked", ".": "below_horizon"}[(sights + ".")[second - rise]]
        assert shade == f"{state}-row", (path, time)
        seconds.append(second)

    peak = max(range(rise, end), key=lambda second: look(given, second)[1])
    assert seconds == sorted({rise, peak, end, *minutes, *changes}), path

    def marks_on(picture):
        [group] = with_class(card, picture)
        marks = [each for each in group.iter() if each.get("class", "").endswith("-mark")]
        return zip(marks, minutes, strict=True)

    for mark, second in marks_on("disc"):
        bearing, elevation, _ = look(given, second)
        out = 3 * (90 - elevation)
        assert hypot(float(mark.get("cx")) - out * sin(radians(bearing)),
                     float(mark.get("cy")) + out * cos(radians(bearing))) < 0.1, path
        assert (mark.get("class") == "clear-mark") == (sights[second - rise] == "o"), path

    # The map is checked against a round Earth, which is good to a couple of its pixels.
    for mark, second in marks_on("map"):
        bearing, elevation, _ = look(given, second)
        ratio = EQUATOR_KM / (EQUATOR_KM + given["altitude"])
        arc = math.acos(ratio * cos(radians(elevation))) - radians(elevation)
        out, true = 120 * arc / math.acos(ratio), radians(bearing + given["declination"])
        assert hypot(float(mark.get("cx")) - out * sin(true),
                     float(mark.get("cy")) + out * cos(true)) < 3, path


def check(seed):
    rng = random.Random(seed)
    given = dict(altitude=rng.uniform(400, 1500), inclination=rng.uniform(50, 130),
                 node=rng.uniform(0, 360), phase=rng.uniform(0, 360),
                 latitude=rng.uniform(-70, 70), longitude=rng.uniform(-180, 180),
                 height=rng.uniform(0, 3000), declination=rng.uniform(-20, 20))
    options = [f"--{name}={value}" for name, value in given.items()]
    given["epoch"] = rng.randrange(1_700_000_000, 2_000_000_000)
    zone = datetime.timezone(datetime.timedelta(minutes=rng.choice([180, 0, -210, 345])))
    required = rng.choice([1, 60, 120, 300])
    readings = sorted(((15 * rng.randrange(24), rng.uniform(0, 35)) for _ in range(14)),
                      key=lambda reading: reading[0])
    with open("roof.csv", "w") as file:
        file.write("bearing,elevation,name\n")
        file.writelines(f"{b},{e},<Tom & Jo's>\n" for b, e in readings)

    def local(second):
        return datetime.datetime.fromtimestamp(second, zone)

    folder = f"cards{seed}"
    listing = subprocess.check_output(
        [os.environ["PROGRAM"], *options, "--start", local(given["epoch"]).isoformat(),
         "--span", f"{SPAN}s", "--min-clear", f"{required}s", "--skyline", "roof.csv",
         "--out", folder], encoding="utf-8")

    lines, names, midnights = [], [], 0
    for rise, sights in model_passes(given, readings):
        longest = max(map(len, sights.split("#")))
        first, last = local(rise), local(rise + len(sights))
        peak = max(look(given, rise + i)[1] for i in range(len(sights)))
        if longest >= required:
            names.append(f"pass-{first:%Y-%m-%d-%H%M%S}.svg")
            midnights += first.date() != last.date()
            check_card(f"{folder}/{names[-1]}", given, zone, rise, sights)
        lines.append(f"{first:%Y-%m-%d %T} {last:%T}{'' if first.date() == last.date() else '+1d'}"
                     f" {round(peak)}° {len(sights)} s {sights.count('o')} s {sights.count('#')} s"
                     f" {longest} s {len(names) if longest >= required else 'none'}")

    listed = [" ".join(line.split()) for line in listing.splitlines() if line[4:5] == "-"]
    assert listed == lines, (seed, listed, lines)
    assert sorted(os.listdir(folder)) == names, seed
    return len(lines), len(names), midnights


passes, cards, midnights = map(sum, zip(*map(check, range(40))))
print(f"{passes} passes, {cards} cards, {midnights} across midnight")
assert passes > cards > 50 and midnights > 0
