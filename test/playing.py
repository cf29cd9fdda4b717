#!/usr/bin/env python3
# Has a real browser paint the playing film as an image, at moments from its cue sheet, and compares
# each with the still for that moment.
import re

import darkroom
from program import stone

SPOTS = [(x, y) for x in range(100, 1300, 5) for y in range(50, 1050, 7)]

# A still rounds a half-flown hop to tenths of a pixel, which may change a pixel's lightness this much.
ROUNDING = 25

# An image can't be paused, so it's made this many times as slow.
SLOWNESS = 100_000


# Gives the picture a size, and leaves out its dust.
def prepared(picture):
    clean, count = re.subn(r'<g fill="none" stroke="#fff" stroke-width="1.5".*?</g>', "", picture)
    assert count > 0, "the picture has no dust"
    return clean.replace("<svg ", '<svg width="1400" height="1050" ', 1), SPOTS


# The film, wound on so that it opens at `tenths` and all but stands still.
def wound(film, tenths):
    def retimed(match):
        time = round(10 * float(match[2])) - (tenths if match[1] == "begin" else 0)
        return f' {match[1]}="{time * SLOWNESS // 10}s"'

    return prepared(re.sub(r' (begin|dur|repeatDur)="([\d.]+)s"', retimed, film))


def playing_at(tree, tenths):
    return wound(stone("--tree", tree, "--play"), tenths)


def still(tree, tenths):
    return prepared(stone("--tree", tree, "--still", f"{tenths / 10:.1f}"))


# Each moment is a starter, a shot and how many tenths of a second into it.
def moment(tree, shot, tenths):
    start = re.search(rf"^(\S+) {shot}\b", stone("--tree", tree, "--cues"), re.M)[1]
    return tree, round(10 * float(start)) + tenths


moments = [
    moment("elm", "title", 0),
    moment("elm", "one stone", 14),
    moment("elm", "beat 1", 9),
    moment("elm", "card: every way", 0),
    moment("elm", "beat 6", 2),
    moment("elm", "stillness", 0),
    moment("elm", "bright 2", 3),
    moment("elm", "end", -1),
    moment("elm", "end", 0),
    moment("willow", "beat 9", 2),
    moment("willow", "bright 5", 3),
    moment("fern", "beat 8", 1),
    moment("fern", "end", 600),
]
pairs = {f"{tree} at {time / 10}": (playing_at(tree, time), still(tree, time)) for tree, time in moments}

# These show that the comparison can fail: each still is a tenth of a second late.
late = {
    f"{tree} at {time / 10}, late": (playing_at(tree, time), still(tree, time + 1))
    for tree, time in [moments[4], moments[6]]
}

painted = iter(darkroom.paint([order for pair in (pairs | late).values() for order in pair]))
for name in pairs | late:
    playing, stopped = next(painted), next(painted)
    gap = max(abs(playing[spot] - stopped[spot]) for spot in SPOTS)
    assert gap > 2 * ROUNDING if name in late else gap <= ROUNDING, f"{name}: a pixel differs by {gap}"
