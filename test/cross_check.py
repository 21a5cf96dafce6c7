#!/usr/bin/env python3
"""Compares the built program's list and cards with a plain model, on seeded random surveys."""
import os
import random
from collections import Counter
from concurrent.futures import ProcessPoolExecutor
from math import floor

from card_check import Card
from sky_model import SetSurvey
from surveys import (circling_survey, hovering_survey, odd_survey, run_program, set_survey,
                     touching_survey, usual_survey)


def check(job):
    folder, survey, _ = job
    run = run_program(*job)
    passes = survey.passes()
    if words := survey.refusal(passes):
        assert run.returncode == 2 and words in run.stderr, (folder, run)
        assert run.stdout == "" and not os.path.exists(folder), folder
        return Counter(refusals=1)

    assert (run.returncode, run.stderr) == (0, ""), (folder, run)
    lines, cards, counts = [], {}, Counter(passes=len(passes))
    for rise, sights in passes:
        longest = max(map(len, sights.split("#")))
        first, last = survey.local(rise), survey.local(rise + len(sights))
        days = (last.date() - first.date()).days
        peak = max(range(rise, rise + len(sights)), key=lambda second: survey.look(second)[1])
        if longest >= survey.required:
            name = f"pass-{first.date()}-{first:%H%M%S}.svg"
            cards[name] = Card(f"{folder}/{name}", survey, rise, sights, peak)
            counts.update(cards=1, across_midnight=int(days > 0), over_a_day=int(days > 1))
            counts.update(masts=sum(survey.glance(rise + at + 1)[1] == "o"
                                    for at in range(len(sights)) if sights[at:at + 3] == "o#o"))
        lines.append(f"{first.date()} {first:%T} {last:%T}{f'+{days}d' if days else ''}"
                     f" {round(survey.look(peak)[1])}° {len(sights)} s {sights.count('o')} s"
                     f" {sights.count('#')} s {longest} s"
                     f" {len(cards) if longest >= survey.required else 'none'}")

    listed = [" ".join(line.split()) for line in run.stdout.splitlines() if line[4:5] == "-"]
    assert listed == lines, (folder, listed, lines)
    if isinstance(survey, SetSurvey):
        epoch = survey.local(floor(survey.epoch)).isoformat()
        assert run.stdout.startswith(f"Nyota <1> (B0042), elements of {epoch}.\n\n"), folder
        counts.update(stale=sum(survey.is_stale(rise) for rise, _ in passes))
        warning = run.stdout.partition("may be mistimed: ")[2]
        assert warning == (f"{counts['stale']}.\n" if counts["stale"] else ""), folder

    assert sorted(os.listdir(folder)) == list(cards), folder
    for number, (name, card) in enumerate(cards.items(), 1):
        try:
            card.check(number, len(cards))
        except Exception as error:
            raise AssertionError(f"{folder}/{name} is wrong, for {survey}") from error

    return counts


# Each kind of survey, how many are drawn, and what they have to include for the test to mean much.
KINDS = {
    "circling": (circling_survey, 1, Counter(over_a_day=1)),
    "hovering": (hovering_survey, 1, Counter(refusals=1)),
    "far": (lambda rng: odd_survey(rng, 60_000, 1_500_000, 12 * 3600), 12, Counter(cards=4)),
    "high": (lambda rng: odd_survey(rng, 20_000, 60_000, 12 * 3600), 8, Counter(cards=4)),
    "middle": (lambda rng: odd_survey(rng, 1500, 20_000, 6 * 3600), 15, Counter(cards=10)),
    "low": (lambda rng: odd_survey(rng, 100, 1500, 6 * 3600), 30, Counter(cards=25, masts=5)),
    "lowest": (lambda rng: odd_survey(rng, 100, 200, 6 * 3600), 20, Counter(cards=10)),
    "touching": (touching_survey, 20, Counter(cards=30, masts=10)),
    "usual": (usual_survey, 40, Counter(cards=51, across_midnight=1)),
    "set": (lambda rng: set_survey(rng, (350, 1500), [0, 1e-4, 0.002, 0.02], 33), 20,
            Counter(cards=15, stale=10, refusals=1)),
    "oval": (lambda rng: set_survey(rng, (200, 600), [0.1, 0.3, 0.44], 29), 12, Counter(cards=10)),
    "falling": (lambda rng: set_survey(rng, (95, 240), [0.001, 0.01, 0.05], 3), 30,
                Counter(cards=10, refusals=4)),
}

if __name__ == "__main__":
    with ProcessPoolExecutor(4) as pool:
        results = {}
        for kind, (draw, count, _) in KINDS.items():
            jobs = []
            for seed in range(count):
                rng = random.Random(seed if kind == "usual" else f"{kind}{seed}")
                survey = draw(rng)
                from_north = kind in ("usual", "touching")
                first_reading = 0 if from_north else rng.randrange(len(survey.readings))
                jobs.append((f"{kind}{seed}", survey, first_reading))
            results[kind] = pool.map(check, jobs)

        totals = {kind: sum(counts, Counter()) for kind, counts in results.items()}

    for kind, (_, _, least) in KINDS.items():
        print(kind, dict(totals[kind]))
        assert totals[kind] >= least, kind
    assert totals["usual"]["passes"] > totals["usual"]["cards"]
