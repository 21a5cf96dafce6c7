#!/usr/bin/env python3
"""Compares the built program's list and cards with a plain model, on seeded random surveys."""
import csv
import datetime
import os
import random
import subprocess

from card_check import Card
from sky_model import Survey


def usual_survey(rng):
    given = dict(altitude=rng.uniform(400, 1500), inclination=rng.uniform(50, 130),
                 node=rng.uniform(0, 360), phase=rng.uniform(0, 360),
                 latitude=rng.uniform(-70, 70), longitude=rng.uniform(-180, 180),
                 height=rng.uniform(0, 3000), declination=rng.uniform(-20, 20))
    start = rng.randrange(1_700_000_000, 2_000_000_000)
    zone = datetime.timezone(datetime.timedelta(minutes=rng.choice([180, 0, -210, 345])))
    required = rng.choice([1, 60, 120, 300])
    readings = [(15 * rng.randrange(24), rng.uniform(0, 35), "<Tom & Jo's>") for _ in range(14)]
    readings.sort(key=lambda reading: reading[0])
    return Survey(given, start, 12 * 3600, zone, required, readings)


def check(folder, survey):
    with open("roof.csv", "w", encoding="utf-8", newline="") as file:
        csv.writer(file).writerows([("bearing", "elevation", "name"), *survey.readings])

    listing = subprocess.check_output(
        [os.environ["PROGRAM"], *(f"--{name}={value}" for name, value in survey.given.items()),
         "--start", survey.local(survey.start).isoformat(), "--span", f"{survey.span}s",
         "--min-clear", f"{survey.required}s", "--skyline", "roof.csv", "--out", folder],
        encoding="utf-8")

    lines, cards, midnights = [], {}, 0
    for rise, sights in survey.passes():
        longest = max(map(len, sights.split("#")))
        first, last = survey.local(rise), survey.local(rise + len(sights))
        days = (last.date() - first.date()).days
        peak = max(range(rise, rise + len(sights)), key=lambda second: survey.look(second)[1])
        if longest >= survey.required:
            name = f"pass-{first.date()}-{first:%H%M%S}.svg"
            cards[name] = Card(f"{folder}/{name}", survey, rise, sights, peak)
            midnights += days > 0
        lines.append(f"{first.date()} {first:%T} {last:%T}{f'+{days}d' if days else ''}"
                     f" {round(survey.look(peak)[1])}° {len(sights)} s {sights.count('o')} s"
                     f" {sights.count('#')} s {longest} s"
                     f" {len(cards) if longest >= survey.required else 'none'}")

    listed = [" ".join(line.split()) for line in listing.splitlines() if line[4:5] == "-"]
    assert listed == lines, (folder, listed, lines)
    assert sorted(os.listdir(folder)) == list(cards), folder
    for number, (name, card) in enumerate(cards.items(), 1):
        try:
            card.check(number, len(cards))
        except Exception as error:
            raise AssertionError(f"{folder}/{name} is wrong, for {survey}") from error

    return len(lines), len(cards), midnights


counts = [check(f"usual{seed}", usual_survey(random.Random(seed))) for seed in range(40)]
passes, cards, midnights = map(sum, zip(*counts))
print(f"{passes} passes, {cards} cards, {midnights} across midnight")
assert passes > cards > 50 and midnights > 0
