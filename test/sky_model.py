"""A plain model of what the program works out, for cross_check.py.

It shares no method with the program. It keeps the satellite in axes that are fixed to the stars
and moves the station, and it gets angles from the astronomer's hour-angle formulas.
"""
import bisect
import dataclasses
import datetime
import functools
import itertools
import re
from fractions import Fraction
from math import acos, asin, atan, atan2, cos, degrees, floor, hypot, radians, sin, sqrt, tan

from sgp4_model import sgp4

EQUATOR_KM, POLE_KM = 6378.137, 6356.752314245
OVERRUN = 7 * 86400
ZENITH = 89.999


def sidereal_angle(second):
    # The IAU's rate ends in .812866. The program's is rounded, which comes to a metre by the year
    # 9000, and that's enough to tip a rounded range. So this one has the same rounding.
    centuries = (second / 86400 - 10957.5) / 36525
    return radians((67310.54841 + (876600 * 3600 + 8640184.812898) * centuries) % 86400 / 240)


@dataclasses.dataclass
class Survey:
    given: dict  # the options that are plain numbers
    start: int
    span: int
    zone: datetime.timezone
    required: int
    readings: list  # a bearing, an elevation and a name each, clockwise from north

    def local(self, second):
        return datetime.datetime.fromtimestamp(second, self.zone)

    def satellite(self, second):
        """Returns its right ascension, its declination and its distance from the Earth's centre."""
        given = self.given
        radius = EQUATOR_KM + given["altitude"]
        along = radians(given["phase"]) + sqrt(398600.4418 / radius**3) * (second - self.start)
        tilt = radians(given["inclination"])
        ascension = radians(given["node"]) + atan2(cos(tilt) * sin(along), cos(along))
        return ascension, asin(sin(tilt) * sin(along)), radius

    def look(self, second):
        """Returns the compass bearing, the elevation and the range."""
        given = self.given
        ascension, north, radius = self.satellite(second)
        latitude = radians(given["latitude"])
        local = sidereal_angle(second) + radians(given["longitude"])
        reduced = atan(POLE_KM / EQUATOR_KM * tan(latitude))
        from_axis = EQUATOR_KM * cos(reduced) + given["height"] / 1000 * cos(latitude)
        x = radius * cos(north) * cos(ascension) - from_axis * cos(local)
        y = radius * cos(north) * sin(ascension) - from_axis * sin(local)
        z = radius * sin(north) - POLE_KM * sin(reduced) - given["height"] / 1000 * sin(latitude)

        bearing, elevation = seen_from(latitude, local - atan2(y, x), atan2(z, hypot(x, y)))
        return (bearing - given["declination"]) % 360, elevation, hypot(x, y, z)

    def ground(self, second):
        """Returns the true bearing of the place below the satellite, and how many radians away it is."""
        ascension, north, radius = self.satellite(second)

        # This is Bowring's formula for the latitude.
        out, up = radius * cos(north), radius * sin(north)
        reduced, focus = atan2(up * EQUATOR_KM, out * POLE_KM), EQUATOR_KM**2 - POLE_KM**2
        below = atan2(up + focus / POLE_KM * sin(reduced)**3,
                      out - focus / EQUATOR_KM * cos(reduced)**3)

        hour = sidereal_angle(second) + radians(self.given["longitude"]) - ascension
        bearing, elevation = seen_from(radians(self.given["latitude"]), hour, below)
        return bearing, radians(90 - elevation)

    def reach(self, rise, end):
        """Returns how many radians of the ground a pass's map is scaled to."""
        return acos(EQUATOR_KM / (EQUATOR_KM + self.given["altitude"]))

    def headlines(self, rise):
        return []

    def refusal(self, passes):
        """Returns some words of the message, if the run is refused."""
        return "no whole pass" if passes is None else None

    @functools.cached_property
    def ring(self):
        return [(b + lap, e, name) for lap in (-360, 0, 360, 720) for b, e, name in self.readings]

    def roof(self, bearing):
        """Returns the skyline's elevation, and the name of what stands there."""
        first, last = (bisect.bisect(self.ring, bearing % 360 + gap, key=lambda reading: reading[0])
                       for gap in (-1e-6, 1e-6))
        if first < last:
            return max(self.ring[first:last], key=lambda reading: reading[1])[1:]

        (left, low, name), (right, high, _) = self.ring[first - 1:first + 1]
        return low + (high - low) * (bearing % 360 - left) / (right - left), name

    @functools.cached_property
    def aim(self):
        return functools.lru_cache(4)(lambda second: self.look(second)[:2])

    @functools.cached_property
    def glance(self):
        """Gives the bearing, and the sight at that instant. Each is asked for a few times running."""
        @functools.lru_cache(4)
        def at(second):
            bearing, elevation = self.aim(second)
            if elevation >= ZENITH:
                return bearing, "#" if self.overhead else "o"
            return bearing, "." if elevation <= 0 else "o" if elevation > self.roof(bearing)[0] else "#"

        return at

    @functools.cached_property
    def overhead(self):
        return [name for _, elevation, name in self.readings if elevation == 90]

    def crosses_zenith(self, second):
        """It finds the highest moment of this second on the true path, by thirds."""
        (first_bearing, first), (last_bearing, last) = self.aim(second), self.aim(second + 1)
        if max(first, last) >= ZENITH:
            return True

        # It can't climb further than it goes, which is less than going up and then round.
        round_by = radians(abs(last_bearing - first_bearing)) * (90 - first)
        if first + abs(last - first) + round_by < ZENITH:
            return False

        early, late = second, second + 1
        for _ in range(35):
            a, b = early + (late - early) / 3, late - (late - early) / 3
            early, late = (a, late) if self.look(a)[1] < self.look(b)[1] else (early, b)
        return self.look(early)[1] >= ZENITH

    def passed_behind(self, second):
        """Returns the names of the readings that hide the satellite at some moment of this second.
        It finds each moment on the true path, by halving."""
        if self.crosses_zenith(second):
            return self.overhead

        start = self.glance(second)[0]

        def swept(bearing):
            return (bearing - start + 180) % 360 - 180

        low, high = sorted([start, start + swept(self.glance(second + 1)[0])])
        first, last = (bisect.bisect_right(self.ring, end, key=lambda reading: reading[0])
                       for end in (low, high))
        names = []
        for bearing, top, name in self.ring[first:last]:
            moment = second
            for step in range(1, 16):
                if abs(swept(self.look(moment + 2**-step)[0])) < abs(bearing - start):
                    moment += 2**-step
            if self.look(moment)[1] <= top:
                names.append(name)
        return names

    def sight(self, second):
        now = self.glance(second)[1]
        return "#" if now == "o" == self.glance(second + 1)[1] and self.passed_behind(second) else now

    def names_in_the_way(self, second):
        bearing, now = self.glance(second)
        if now == "o" or self.look(second)[1] >= ZENITH:
            return self.passed_behind(second)
        before, after = (self.overhead * self.crosses_zenith(at) for at in (second - 1, second))
        return [*before, self.roof(bearing)[1], *after]

    def passes(self):
        """Returns each pass's rise, with an `o` for each clear second and a `#` for each other.
        Returns None if the satellite stays up for too long beyond the search."""
        def while_up(edge, step):
            seconds = range(edge, edge + step * (OVERRUN + 2), step)
            return "".join(itertools.takewhile(lambda sight: sight != ".", map(self.sight, seconds)))

        # Each of these begins with the search's own first or last second.
        before = while_up(self.start, -1)[1:]
        if len(before) > OVERRUN:
            return None
        after = while_up(self.start + self.span - 1, 1)[1:]
        if len(after) > OVERRUN:
            return None

        during = "".join(map(self.sight, range(self.start, self.start + self.span)))
        return [(self.start - len(before) + found.start(), found.group())
                for found in re.finditer("[o#]+", before[::-1] + during + after)]


@dataclasses.dataclass
class SetSurvey(Survey):
    year: int
    day: int  # in hundred-millionths
    elements: tuple  # as sgp4 takes them, and already rounded as a set has them

    def file(self):
        inclination, node, eccentricity, perigee, anomaly, turns, bstar = self.elements
        lines = [
            f"1 B0042U 26001A   {self.year % 100:02}{self.day / 1e8:012.8f}  .00002000  00000+0"
            f" {round(bstar * 1e7): 06}-2 0  999",
            f"2 B0042 {inclination:8.4f} {node:8.4f} {round(eccentricity * 1e7):07} {perigee:8.4f}"
            f" {anomaly:8.4f} {turns:11.8f} 1234"]
        return "Nyota <1>\n" + "".join(
            f"{line}{sum(int(c) if c.isdigit() else c == '-' for c in line) % 10}\n" for line in lines)

    @functools.cached_property
    def epoch(self):
        new_year = datetime.datetime(self.year, 1, 1, tzinfo=datetime.timezone.utc)
        return int(new_year.timestamp()) + 86400 * (Fraction(self.day, 10**8) - 1)

    @functools.cached_property
    def position(self):
        whole, part, after = floor(self.epoch), float(self.epoch % 1), sgp4(*self.elements)
        return lambda second: after((second - whole - part) / 60) or (1, 0, 0)

    def satellite(self, second):
        x, y, z = self.position(second)
        return atan2(y, x), atan2(z, hypot(x, y)), hypot(x, y, z)

    def reach(self, rise, end):
        return max(self.ground(second)[1] for second in range(rise, end + 1))

    def is_stale(self, rise):
        return abs(rise - self.epoch) > 7 * 86400

    def headlines(self, rise):
        return ["Nyota <1> (B0042)"] + ["Over 7 days from the epoch: may be mistimed"] * self.is_stale(rise)

    def refusal(self, passes):
        ends = [self.start, self.start + self.span]
        if any(abs(end - self.epoch) > 30 * 86400 for end in ends):
            return "30 days"

        # No satellite falls as fast as 8 km a second.
        ends += [floor(self.epoch), *(rise + at for rise, sights in passes for at in (0, len(sights)))]
        second = min(ends)
        while second <= max(ends):
            spare = self.satellite(second)[2] - EQUATOR_KM - 100
            if spare < 0:
                return "come down"
            second += 1 + int(spare / 8)


def seen_from(latitude, hour, north):
    """Returns the true bearing and the elevation of a direction among the stars."""
    elevation = asin(min(sin(latitude) * sin(north) + cos(latitude) * cos(north) * cos(hour), 1))
    from_south = atan2(sin(hour), cos(hour) * sin(latitude) - tan(north) * cos(latitude))
    return 180 + degrees(from_south), degrees(elevation)
