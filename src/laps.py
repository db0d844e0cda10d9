"""The Python side of laps.stet."""
import math

from stet import FastestLaps
from whole_laps import fastest_laps


def fastest(ms: list[int], mm: list[int], paused: list[bool], lap_count: int) -> FastestLaps | None:
    found = fastest_laps(list(zip(ms, mm, paused, strict=True)), lap_count)
    if found is None:
        return None

    timer_ms, first_lap = found
    return FastestLaps(first_lap=first_lap, timer_ms=math.ceil(timer_ms))
