"""The group's older personal best: the fastest whole kilometer splits in a row."""
from bisect import bisect_left
from fractions import Fraction
from itertools import pairwise

LAP_MM = 1_000_000


def split_totals(samples):
    """Returns (laps, ms) pairs, each with the time that the first so many splits add up to.

    Each sample is (ms, mm, paused). The timer stands still from a paused sample until the next.
    A lap ends when the distance first reaches another kilometer past the first sample's.

    One faulty reading can add thousands of equal splits, so only the first and last laps that end
    between two samples are listed.
    """
    totals, timer = [(0, 0)], 0
    for (from_ms, from_mm, paused), (to_ms, to_mm, _) in pairwise(samples):
        counted = 0 if paused else to_ms - from_ms
        first, last = totals[-1][0] + 1, (to_mm - samples[0][1]) // LAP_MM
        if first <= last:
            for laps in sorted({first, last}):
                mark = samples[0][1] + laps * LAP_MM
                totals.append((laps, timer + Fraction(counted * (mark - from_mm), to_mm - from_mm)))
        timer += counted
    return totals


def total_after(totals, laps):
    """Returns the time that the first so many splits add up to, whether or not it's listed."""
    at = bisect_left(totals, laps, key=lambda total: total[0])
    to_laps, to_ms = totals[at]
    if laps == to_laps:
        return to_ms

    from_laps, from_ms = totals[at - 1]
    return from_ms + (to_ms - from_ms) * Fraction(laps - from_laps, to_laps - from_laps)


def fastest_laps(samples, lap_count):
    """Returns (ms, first lap) for the fastest lap_count laps in a row, or None if there are too few."""
    totals = split_totals(samples)

    # Sliding over equal splits changes the time steadily, so the fastest laps begin or end at a
    # total that's listed.
    firsts = {first for laps, _ in totals for first in (laps, laps - lap_count)}
    times = [
        (total_after(totals, first + lap_count) - total_after(totals, first), first)
        for first in firsts
        if 0 <= first <= totals[-1][0] - lap_count
    ]
    return min(times, default=None)
