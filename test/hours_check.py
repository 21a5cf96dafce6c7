#!/usr/bin/env python3
"""Runs seeded random surveys with and without --hours. A plain model of the hours picks the rows and
the cards to keep, and those mustn't differ in anything but their numbers."""
import datetime
import random
import re
from collections import Counter
from concurrent.futures import ProcessPoolExecutor
from pathlib import Path

from sky_model import SetSurvey
from surveys import hovering_survey, odd_survey, run_program, set_survey

KINDS = {
    "hours": (lambda rng: odd_survey(rng, 100, 1500, 30 * 3600), 40),
    "short_hours": (lambda rng: odd_survey(rng, 8000, 20_000, 3600), 60),
    "far_hours": (lambda rng: odd_survey(rng, 20_000, 100_000, 72 * 3600), 10),
    "hovering_hours": (hovering_survey, 1),
    "set_hours": (lambda rng: set_survey(rng, (150, 1500), [0.002, 0.1], 33), 40),
}


def draw_hours(rng, survey):
    """They mostly begin and end during a pass, or at an end of the search."""
    ends = survey.start, survey.start + survey.span
    minutes = range(ends[0] - 3600, ends[1] + 3600, 60)
    seconds = [*ends, *(second for second in minutes if survey.look(second)[1] > 0)]
    times = sorted({"00:00", *(f"{survey.local(second):%H:%M}" for second in seconds)})
    first, last = rng.sample(times, 2)
    return first, "24:00" if rng.random() < 0.15 else last


def is_open(first, last, time):
    now = f"{time:%H:%M}"
    return first <= now < last if first < last else not last <= now < first


def cards_in(folder):
    return {path.name: path.read_text(encoding="utf-8") for path in Path(folder).iterdir()}


def counted(count, one, many):
    return f"{count} {one if count == 1 else many}"


def check(job):
    kind, seed = job
    folder = f"{kind}{seed}"
    rng = random.Random(folder)
    survey = KINDS[kind][0](rng)
    first, last = draw_hours(rng, survey)
    first_reading = rng.randrange(len(survey.readings))
    all_day = run_program(f"{folder}-all", survey, first_reading)
    run = run_program(folder, survey, first_reading, f"--hours={first}-{last}")

    assert (run.returncode, run.stderr) == (all_day.returncode, all_day.stderr), (folder, run)
    if run.returncode != 0:
        assert (run.returncode, run.stdout) == (2, "") and not Path(folder).exists(), (folder, run)
        return Counter(refusals=1)

    rows, names, counts = [], [], Counter()
    for *cells, card in (line.split() for line in all_day.stdout.splitlines() if "°" in line):
        time = datetime.datetime.fromisoformat("T".join(cells[:2])).replace(tzinfo=survey.zone)
        rise, length = int(time.timestamp()), int(cells[4])
        in_hours = [second for second in range(rise, rise + length)
                    if is_open(first, last, survey.local(second))]
        if not any(survey.start <= second < survey.start + survey.span for second in in_hours):
            counts.update(left_out=1, only_beyond_the_search=int(bool(in_hours)))
            continue

        if card != "none":
            names.append(f"pass-{time.date()}-{time:%H%M%S}.svg")
        rows.append(" ".join([*cells, card if card == "none" else str(len(names))]))
        counts.update(partly_in_hours=int(len(in_hours) < length),
                      stale=int(isinstance(survey, SetSurvey) and survey.is_stale(rise)))

    lines = all_day.stdout.splitlines()[:2] if isinstance(survey, SetSurvey) else []
    if rows:
        lines += ["Date Rise Set Peak Length Clear Blocked Unbroken Card", *rows, "",
                  f"{counted(len(names), 'card', 'cards')} from {counted(len(rows), 'pass', 'passes')}."
                  + re.search(" A card needs.*", all_day.stdout).group()]
    else:
        lines.append("The satellite doesn't rise in that time.")
    lines.append(f"Only {first} to {last} each day was searched.")
    if counts["stale"]:
        lines.append(f"Passes over 7 days from the epoch, which may be mistimed: {counts['stale']}.")
    assert [" ".join(line.split()) for line in run.stdout.splitlines()] == lines, (folder, run, lines)

    whole = cards_in(f"{folder}-all")
    assert cards_in(folder) == {
        name: re.sub(r">Card \d+ of \d+<", f">Card {number} of {len(names)}<", whole[name])
        for number, name in enumerate(names, 1)}, folder
    return counts + Counter(cards=len(names))


if __name__ == "__main__":
    jobs = [(kind, seed) for kind, (_, count) in KINDS.items() for seed in range(count)]
    with ProcessPoolExecutor(4) as pool:
        totals = sum(pool.map(check, jobs), Counter())

    # The surveys have to include these for the test to mean much.
    print(dict(totals))
    assert totals >= Counter(cards=100, left_out=100, partly_in_hours=50, only_beyond_the_search=3,
                             stale=10, refusals=3)
