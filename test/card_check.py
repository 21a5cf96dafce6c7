"""Compares one saved card with the model, for cross_check.py.

A point of a picture is a complex number, in pixels from its middle, with y growing downward.
"""
import cmath
import itertools
import xml.etree.ElementTree as ElementTree
from math import radians

from sky_model import SetSurvey

SIGHTS = {"o": "clear", "#": "blocked", ".": "below_horizon"}
MARK_MINUTES = [1, 2, 5, 10, 15, 30, 60, 120, 180, 360, 720]


def polar(bearing, distance):
    return cmath.rect(distance, radians(bearing - 90))


def on_disc(bearing, elevation):
    return polar(bearing, 3 * (90 - elevation))


def with_class(element, name):
    return [each for each in element.iter() if name in each.get("class", "").split()]


def with_suffix(element, suffix):
    return [each for each in element.iter() if each.get("class", "").endswith(suffix)]


def runs(path):
    return [[complex(*map(float, pair.split(","))) for pair in run.split()]
            for run in path.get("d").split("M")[1:]]


def centre(shape):
    if shape.get("cx"):
        return complex(float(shape.get("cx")), float(shape.get("cy")))
    return complex(float(shape.get("x")), float(shape.get("y")) - 4)


def distance_to_line(point, line):
    def to_piece(a, b):
        share = ((point - a) / (b - a)).real if a != b else 0
        return abs(a + (b - a) * min(max(share, 0), 1) - point)

    return min(map(to_piece, line, line[1:]))


class Card:
    def __init__(self, path, survey, rise, sights, peak):
        self.root = ElementTree.parse(path).getroot()
        self.survey, self.rise, self.sights, self.peak = survey, rise, sights, peak
        self.end = rise + len(sights)
        self.minutes = next(minutes for minutes in MARK_MINUTES if 30 * 60 * minutes >= len(sights))
        offset = int(survey.zone.utcoffset(None).total_seconds())
        self.marks = [s for s in range(rise, self.end) if (s + offset) % (60 * self.minutes) == 0]
        edges = [0] + [i for i in range(1, len(sights)) if sights[i] != sights[i - 1]]
        self.stretches = list(itertools.pairwise([rise + i for i in edges] + [self.end]))

    def part(self, name):
        [group] = with_class(self.root, name)
        return group

    def sight(self, second):
        return SIGHTS[self.sights[second - self.rise] if second < self.end else "."]

    def time(self, second):
        days = (self.survey.local(second).date() - self.survey.local(self.rise).date()).days
        return f"{self.survey.local(second):%T}" + (f"+{days}d" if days else "")

    def label(self, second):
        time = self.time(second)
        return time[:5] + (time[8:] if len(self.sights) > 86400 else "")

    def check(self, number, total):
        self.check_heading(number, total)
        self.check_table()
        self.check_skyline()
        self.check_timeline()
        self.check_track("disc", lambda second: on_disc(*self.survey.look(second)[:2]))
        scale = 120 / self.survey.reach(self.rise, self.end)
        self.check_track("map", lambda second: scale * polar(*self.survey.ground(second)))
        if isinstance(self.survey, SetSurvey):
            self.check_set_caption()

    def check_heading(self, number, total):
        first, sights = self.survey.local(self.rise), self.sights
        assert self.part("title").text == (
            f"{first:%A} {first.date()}, {self.time(self.rise)} to {self.time(self.end)}")
        assert [each.text for each in with_class(self.root, "subtitle")[:3]] == [
            f"{sights.count('o')} s clear + {sights.count('#')} s blocked = {len(sights)} s."
            f" The longest clear stretch is {max(map(len, sights.split('#')))} s.",
            f"Card {number} of {total}", f"Times are {first.tzname()}"]
        assert [each.text for each in with_class(self.root, "satellite")] == (
            self.survey.headlines(self.rise))

        every = "every minute" if self.minutes == 1 else f"every {self.minutes} minutes"
        key = [each.text.strip() if each.text else each.get("class") for each in self.part("key")]
        assert key[:8] == ["clear-track", "clear", "blocked-track", "blocked",
                           "buildings", "skyline", "clear-mark", every]

    def check_set_caption(self):
        _, rises, sets, *_ = with_class(self.part("caption"), "small")
        for line, verb, second in [(rises, "Rises", self.rise), (sets, "Sets", self.end)]:
            km = int(line.text.removeprefix(f"{verb} about ").removesuffix(" km out."))
            assert abs(km - 6378.137 * self.survey.ground(second)[1]) < 25.1, line.text
        assert not with_class(self.part("map"), "horizon")

    def shown_peak(self):
        """A slow pass is so flat at its top that only rounding says which second is the highest."""
        rows = with_class(self.part("table"), "row")
        [row] = [row for row in rows if any("highest" in cell.text for cell in row)]
        [peak] = [s for s in range(self.peak - 99, self.peak + 100) if self.time(s) == row[0].text]
        assert self.survey.look(self.peak)[1] - self.survey.look(peak)[1] < 3e-7
        return peak

    def notes(self):
        peak = self.shown_peak()
        notes = {second: [] for second in [*self.marks, peak, *dict(self.stretches)]}
        notes[self.rise].append("rises")
        notes[peak].append("highest")
        for start, end in self.stretches:
            words = f"{self.sight(start)} for {end - start} s"
            if self.sight(start) == "blocked":
                names = (name for s in range(start, end) for name in self.survey.names_in_the_way(s))
                names = ", ".join(dict.fromkeys(filter(None, names)))
                words += f" by {names}" if names else ""
                if start < peak < end:
                    notes[peak].append("blocked")
            notes[start].append(words)

        notes[self.end] = ["sets"]
        return [(second, ", ".join(notes[second]) or self.sight(second)) for second in sorted(notes)]

    def check_table(self):
        table = self.part("table")
        heads, *rows = with_class(table, "row")
        assert [cell.text for cell in heads] == ["Time", "Bearing", "Elevation", "Range"]
        shades = with_suffix(table, "-row")
        for row, shade, (second, note) in zip(rows, shades, self.notes(), strict=True):
            time, bearing, elevation, distance, *lines = [cell.text for cell in row]
            assert (time, " ".join(lines)) == (self.time(second), note), (time, lines, note)
            expected = self.survey.look(second)
            assert abs((int(bearing[:-1]) - expected[0] + 180) % 360 - 180) <= 0.5001, time
            assert abs(int(elevation[:-1]) - expected[1]) <= 0.5001, time
            assert abs(int(distance[:-3]) - expected[2]) <= 0.5001, time
            assert shade.get("class") == f"{self.sight(second)}-row", time

            # Each cell is under its own head, and the shade is behind its own row.
            assert [cell.get("x") for cell in row[:4]] == [cell.get("x") for cell in heads], time
            baseline = float(row.get("transform").strip(")").split()[1])
            assert 0 < baseline - float(shade.get("y")) < 18, time

    def check_skyline(self):
        horizon, roofs = runs(*with_class(self.part("disc"), "buildings"))
        assert all(abs(abs(point) - 270) < 0.1 for point in horizon)
        assert all(distance_to_line(on_disc(b, 0), horizon) < 0.2 for b in range(5, 360, 30))
        for bearing, elevation, _ in self.survey.readings:
            assert distance_to_line(on_disc(bearing, elevation), roofs) < 0.1, bearing

        # The outline is straight for up to a degree. If it climbs from the rim to the zenith in
        # that, it's 1.18 pixels from the true curve, and rounding adds a little.
        for bearing in range(0, 360, 7):
            point = on_disc(bearing, self.survey.roof(bearing)[0])
            assert distance_to_line(point, roofs) < 1.25, bearing

    def check_timeline(self):
        def is_at(x, second):
            return abs(float(x) - 616 * (second - self.rise) / len(self.sights)) < 0.11

        timeline = self.part("timeline")
        for bar, (start, end) in zip(with_suffix(timeline, "-bar"), self.stretches, strict=True):
            assert bar.get("class") == f"{self.sight(start)}-bar"
            assert is_at(bar.get("x"), start)
            assert is_at(float(bar.get("x")) + float(bar.get("width")), end)
        for tick, second in zip(with_class(timeline, "rim"), self.marks, strict=True):
            assert all(is_at(point.real, second) for point in runs(tick)[0])

        labels = [each for each in with_class(timeline, "small") if ":" in each.text]
        assert len(labels) >= len(self.marks) // 4
        for label in labels:
            assert is_at(label.get("x"), self.mark_called(label.text)), label.text

    def mark_called(self, words):
        seconds = [second for second in self.marks if self.label(second) == words]
        assert len(seconds) == 1, (words, seconds)
        return seconds[0]

    def check_track(self, name, point_at):
        picture = self.part(name)
        for leg, (start, end) in zip(with_suffix(picture, "-track"), self.stretches, strict=True):
            assert leg.get("class") == f"{self.sight(start)}-track", name
            [line] = runs(leg)
            assert abs(line[0] - point_at(start)) < 0.1 and abs(line[-1] - point_at(end)) < 0.1, name
            for second in range(start, end, len(self.sights) // 41 + 1):
                assert distance_to_line(point_at(second), line) < 0.5, (name, second)

        for mark, second in zip(with_suffix(picture, "-mark"), self.marks, strict=True):
            assert abs(centre(mark) - point_at(second)) < 0.1, (name, second)
            assert mark.get("class") == f"{self.sight(second)}-mark", (name, second)

        # A label's edge is 8 pixels from its mark, and its characters average under 6.2 pixels.
        for label in with_class(picture, "label"):
            if "strong" in label.get("class"):
                gap = centre(label) - point_at(self.mark_called(label.text))
                assert abs(gap.real) < 8.1 + 3.1 * len(label.text) and abs(gap.imag) < 13.6, name

        [(left, tip, right)] = runs(*with_class(picture, "arrow"))
        base, heading = (left + right) / 2, point_at(self.end + 1) - point_at(self.end)
        assert abs(base - point_at(self.end)) < 0.1, name
        assert abs(cmath.phase((tip - base) / heading)) < radians(5), name
