"""The group's older personal best: the fastest whole kilometer splits in a row."""
from fractions import Fraction
from itertools import accumulate, pairwise

LAP_MM = 1_000_000


def splits(samples):
    """Returns the milliseconds on the watch's timer for each whole kilometer.

    Each sample is (ms, mm, paused). The timer stands still from a paused sample until the next.
    A lap ends when the distance first reaches another kilometer past the first sample's.
    """
    laps, timer, lap_began = [], 0, 0
    for (from_ms, from_mm, paused), (to_ms, to_mm, _) in pairwise(samples):
        counted = 0 if paused else to_ms - from_ms
        while (mark := samples[0][1] + (len(laps) + 1) * LAP_MM) <= to_mm:
            lap_ended = timer + Fraction(counted * (mark - from_mm), to_mm - from_mm)
            laps.append(lap_ended - lap_began)
            lap_began = lap_ended
        timer += counted
    return laps


def fastest_laps(samples, lap_count):
    """Returns (ms, first lap) for the fastest lap_count laps in a row, or None if there are too few."""
    totals = [0, *accumulate(splits(samples))]
    firsts = range(len(totals) - lap_count)
    return min(((totals[first + lap_count] - totals[first], first) for first in firsts), default=None)
