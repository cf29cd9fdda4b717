#!/usr/bin/env python3
# Has a real browser paint the starters' films, since only pixels show whether the grain, the dark
# corners or the waves hide the tree. Each film is compared with a copy that has no ghosts.
import json
import os
import re
import shutil
import statistics
import subprocess
import sys
import xml.etree.ElementTree as xml
from base64 import b64encode

SCENES = [1, 2, 3, 5, 6, 7, 9]

# For each film, finds the lightest pixel within one of each spot, from 0 to 255.
MEASURE = """
onload = () => document.body.textContent = JSON.stringify([...document.images].map(film => {
  const { width, height } = film
  const pen = new OffscreenCanvas(width, height).getContext("2d")
  pen.drawImage(film, 0, 0)
  const pixels = pen.getImageData(0, 0, width, height).data
  const around = (x, y) => [-1, 0, 1].flatMap(down =>
    [-1, 0, 1].map(right => pixels[4 * ((y + down) * width + x + right) + 1]))
  return spots.map(([x, y]) => Math.max(...around(x, y)))
}))
"""

browser = shutil.which("chromium") or shutil.which("chromium-browser")
if not browser:
    with open(os.environ["SKIP_FILE"], "w") as reason:
        reason.write("Chromium isn't installed")
    sys.exit()


# Returns a map for each picture, from the spots of the page to their lightness.
def paint(pictures, spots):
    with open("page.html", "w") as page:
        for picture in pictures:
            page.write(f'<img src="data:image/svg+xml;base64,{b64encode(picture.encode()).decode()}">')
        page.write(f"<script>const spots = {json.dumps(spots)};{MEASURE}</script>")

    flags = ["--headless", "--disable-gpu", "--disable-background-networking", "--user-data-dir=profile"]
    if os.geteuid() == 0:
        flags.append("--no-sandbox")  # Chromium's own sandbox doesn't work for root.
    command = [browser, *flags, "--dump-dom", "page.html"]
    shown = subprocess.run(command, capture_output=True, text=True, check=True, timeout=120).stdout
    measured = json.loads(re.search(r"<body>(.*)</body>", shown, re.S)[1])
    return [dict(zip(spots, lightness)) for lightness in measured]


def numbers(text):
    return [float(number) for number in re.findall(r"-?[\d.]+", text)]


# Where the curves in an element end.
def ends(element):
    curves = [curve for part in element.iter() for curve in part.get("d", "").split("M")[1:]]
    return [numbers(curve)[-2:] for curve in curves]


def on_page(frame, spots):
    left, top, scale = numbers(frame.get("transform"))
    return [(int(left + scale * x), int(top + scale * y)) for x, y in spots]


def check(starter):
    picture = subprocess.check_output([os.environ["PROGRAM"], "--tree", starter], text=True)
    bare = re.sub(r'<use href="#growth-\d"/>', "", picture)
    root = xml.fromstring(picture)
    named = {element.get("id"): element for element in root.iter()}
    frames = [group for group in root if group.get("class") == "frame"]
    scenes = [frames[at] for at in SCENES]

    # Each scene after the first adds a layer of growth, but for the large one, which has all five.
    layers = [ends(named[f"growth-{layer}"]) for layer in range(1, 6)]
    ghosts = [on_page(scene, sum(layers[:at], [])) for at, scene in enumerate(scenes)]
    crossing = on_page(scenes[-1], ends(named["crossing"]))
    skies = [on_page(scene, [(700, 40), (30, 30), (1370, 30)]) for scene in scenes]
    seen, unseen = paint([picture, bare], sum(ghosts + skies, crossing))

    for at, spots in enumerate(ghosts[1:], 1):
        # In the large frame, the bright line lies over some of the ghosts.
        is_large = at == len(scenes) - 1
        gains = [seen[spot] - unseen[spot] for spot in spots if not (is_large and unseen[spot] > 200)]
        assert len(gains) > 0.8 * len(spots), f"{starter}: scene {at} is washed out"
        assert min(gains) >= 4, f"{starter}: a ghost is hidden in scene {at}"
        assert statistics.median(gains) >= 30, f"{starter}: the ghosts are faint in scene {at}"

    usual_ghost = statistics.median(seen[spot] for spot in ghosts[-1])
    assert all(seen[spot] > usual_ghost + 50 for spot in crossing), f"{starter}: the crossing is dim"
    for middle, *corners in skies:
        assert all(seen[corner] < seen[middle] / 2 for corner in corners), f"{starter}: a corner is light"


for starter in ["willow", "elm", "fern"]:
    check(starter)
