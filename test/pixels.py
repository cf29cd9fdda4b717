#!/usr/bin/env python3
# Has a real browser paint the starters' films, since only pixels show whether the grain, the dark
# corners or the waves hide the tree. Each film is compared with a copy that has no ghosts.
import os
import re
import statistics
import subprocess
import xml.etree.ElementTree as xml

import darkroom

SCENES = [1, 2, 3, 5, 6, 7, 9]


def around(spots):
    return [(x + right, y + down) for x, y in spots for right in [-1, 0, 1] for down in [-1, 0, 1]]


# For each picture, maps the spots to the lightest pixel within one of them.
def paint(pictures, spots):
    painted = darkroom.paint([(picture, around(spots)) for picture in pictures])
    return [{spot: max(map(pixels.get, around([spot]))) for spot in spots} for pixels in painted]


def numbers(text):
    return [float(number) for number in re.findall(r"-?[\d.]+", text)]


# Where the curves in an element end.
def ends(element):
    curves = [curve for part in element.iter() for curve in part.get("d", "").split("M")[1:]]
    return [numbers(curve)[-2:] for curve in curves]


def on_page(frame, spots):
    left, top, scale = numbers(frame.get("transform"))
    return [(int(left + scale * x), int(top + scale * y)) for x, y in spots]


def check(starter):
    picture = subprocess.check_output([os.environ["PROGRAM"], "--tree", starter], text=True)
    bare = re.sub(r'<use href="#growth-\d"/>', "", picture)
    root = xml.fromstring(picture)
    named = {element.get("id"): element for element in root.iter()}
    frames = [group for group in root if group.get("class") == "frame"]
    scenes = [frames[at] for at in SCENES]

    # Each scene after the first adds a layer of growth, but for the large one, which has all five.
    layers = [ends(named[f"growth-{layer}"]) for layer in range(1, 6)]
    ghosts = [on_page(scene, sum(layers[:at], [])) for at, scene in enumerate(scenes)]
    crossing = on_page(scenes[-1], ends(named["crossing"]))
    skies = [on_page(scene, [(700, 40), (30, 30), (1370, 30)]) for scene in scenes]
    seen, unseen = paint([picture, bare], sum(ghosts + skies, crossing))

    for at, spots in enumerate(ghosts[1:], 1):
        # In the large frame, the bright line lies over some of the ghosts.
        is_large = at == len(scenes) - 1
        gains = [seen[spot] - unseen[spot] for spot in spots if not (is_large and unseen[spot] > 200)]
        assert len(gains) > 0.8 * len(spots), f"{starter}: scene {at} is washed out"
        assert min(gains) >= 4, f"{starter}: a ghost is hidden in scene {at}"
        assert statistics.median(gains) >= 30, f"{starter}: the ghosts are faint in scene {at}"

    usual_ghost = statistics.median(seen[spot] for spot in ghosts[-1])
    assert all(seen[spot] > usual_ghost + 50 for spot in crossing), f"{starter}: the crossing is dim"
    for middle, *corners in skies:
        assert all(seen[corner] < seen[middle] / 2 for corner in corners), f"{starter}: a corner is light"


for starter in ["willow", "elm", "fern"]:
    check(starter)
