"""Near-Earth SGP4 for sky_model.py, in the order and the notation of Spacetrack Report #3, with the
2006 revision's limits. The program's version groups its terms differently.
"""
from math import atan2, cos, pi, radians, sin, sqrt

RADIUS = 6378.135
KE = 60 / sqrt(RADIUS**3 / 398600.8)
K2, A30, K4 = 0.001082616 / 2, 0.00000253881, 3 / 8 * 0.00000165597


def sgp4(inclination, node, e0, perigee, anomaly, turns, bstar):
    """Returns a function from minutes to a position in km, or to None where SGP4 fails."""
    i0, node0, w0, m0 = map(radians, (inclination, node, perigee, anomaly))
    th, b0, n = cos(i0), sqrt(1 - e0**2), turns * 2 * pi / 1440
    a1 = (KE / n) ** (2 / 3)
    d1 = 1.5 * K2 / a1**2 * (3 * th**2 - 1) / b0**3
    n /= 1 + d1 / (1 - d1 / 3 - d1**2 - 134 / 81 * d1**3) ** 2
    a0 = (KE / n) ** (2 / 3)

    lowest = (a0 * (1 - e0) - 1) * RADIUS
    s_km = 78 if lowest >= 156 else lowest - 78 if lowest >= 98 else 20
    s, q4 = 1 + s_km / RADIUS, ((120 - s_km) / RADIUS) ** 4
    xi = 1 / (a0 - s)
    eta = a0 * e0 * xi
    psi = abs(1 - eta**2)
    c1 = bstar * q4 * xi**4 * n * psi**-3.5 * (
        a0 * (1 + 1.5 * eta**2 + 4 * e0 * eta + e0 * eta**3)
        + 1.5 * K2 * xi / psi * (-0.5 + 1.5 * th**2) * (8 + 24 * eta**2 + 3 * eta**4))
    c3 = q4 * xi**5 * A30 * n * sin(i0) / (K2 * e0) if e0 > 1e-4 else 0
    c4 = 2 * n * q4 * xi**4 * a0 * b0**2 * psi**-3.5 * (
        2 * eta * (1 + e0 * eta) + e0 / 2 + eta**3 / 2 - 2 * K2 * xi / (a0 * psi) * (
            3 * (1 - 3 * th**2) * (1 + 1.5 * eta**2 - 2 * e0 * eta - e0 * eta**3 / 2)
            + 0.75 * (1 - th**2) * (2 * eta**2 - e0 * eta - e0 * eta**3) * cos(2 * w0)))
    c5 = 2 * q4 * xi**4 * a0 * b0**2 * psi**-3.5 * (1 + 2.75 * eta * (eta + e0) + e0 * eta**3)
    d2 = 4 * a0 * xi * c1**2
    d3 = 4 / 3 * a0 * xi**2 * (17 * a0 + s) * c1**3
    d4 = 2 / 3 * a0**2 * xi**3 * (221 * a0 + 31 * s) * c1**4

    m_rate = n * (1 + 3 * K2 * (3 * th**2 - 1) / (2 * a0**2 * b0**3)
                  + 3 * K2**2 * (13 - 78 * th**2 + 137 * th**4) / (16 * a0**4 * b0**7))
    w_rate = n * (-3 * K2 * (1 - 5 * th**2) / (2 * a0**2 * b0**4)
                  + 3 * K2**2 * (7 - 114 * th**2 + 395 * th**4) / (16 * a0**4 * b0**8)
                  + 5 * K4 * (3 - 36 * th**2 + 49 * th**4) / (4 * a0**4 * b0**8))
    node_rate = n * (-3 * K2 * th / (a0**2 * b0**4)
                     + 3 * K2**2 * (4 * th - 19 * th**3) / (2 * a0**4 * b0**8)
                     + 5 * K4 * th * (3 - 7 * th**2) / (2 * a0**4 * b0**8))

    def position(t):
        m, w = m0 + m_rate * t, w0 + w_rate * t
        asc = node0 + node_rate * t - 10.5 * n * K2 * th / (a0**2 * b0**2) * c1 * t**2
        e, root, ahead = e0 - bstar * c4 * t, 1 - c1 * t, 1.5 * c1 * t**2
        if lowest >= 220:
            delta = bstar * c3 * cos(w0) * t
            if e0 > 1e-4:
                delta -= 2 / 3 * q4 * bstar * xi**4 / (e0 * eta) * (
                    (1 + eta * cos(m)) ** 3 - (1 + eta * cos(m0)) ** 3)
            m, w = m + delta, w - delta
            e -= bstar * c5 * (sin(m) - sin(m0))
            root -= d2 * t**2 + d3 * t**3 + d4 * t**4
            ahead += ((d2 + 2 * c1**2) * t**3 + (3 * d3 + 12 * c1 * d2 + 10 * c1**3) / 4 * t**4
                      + (3 * d4 + 12 * c1 * d3 + 6 * d2**2 + 30 * c1**2 * d2 + 15 * c1**4) / 5 * t**5)
        if not -0.001 <= e < 1:
            return None

        e, a = max(e, 1e-6), a0 * root**2
        slow = A30 * sin(i0) / (K2 * a * (1 - e**2))
        ax, ay = e * cos(w), e * sin(w) + slow / 4
        mean = m + w + n * ahead + slow / 8 * ax * (3 + 5 * th) / max(1 + th, 1.5e-12)
        p = a * (1 - ax**2 - ay**2)
        if p < 0:
            return None

        ew = mean = mean % (2 * pi)
        for _ in range(6):
            ew += (mean - ay * cos(ew) + ax * sin(ew) - ew) / (1 - ay * sin(ew) - ax * cos(ew))
        part = (ax * sin(ew) - ay * cos(ew)) / (1 + sqrt(p / a))
        u = atan2(sin(ew) - ay - ax * part, cos(ew) - ax + ay * part)
        r = (a * (1 - ax * cos(ew) - ay * sin(ew)) * (1 - 1.5 * K2 * sqrt(p / a) / p**2 * (3 * th**2 - 1))
             + K2 / (2 * p) * (1 - th**2) * cos(2 * u))
        asc += 1.5 * K2 * th / p**2 * sin(2 * u)
        i = i0 + 1.5 * K2 * th / p**2 * sin(i0) * cos(2 * u)
        u -= K2 / (4 * p**2) * (7 * th**2 - 1) * sin(2 * u)
        if r < 1:
            return None
        return [RADIUS * r * x for x in (cos(asc) * cos(u) - sin(asc) * cos(i) * sin(u),
                                         sin(asc) * cos(u) + cos(asc) * cos(i) * sin(u),
                                         sin(i) * sin(u))]

    return position
