# Paints pictures in Stet's test tab, and reads their pixels. Stet starts the browser, with the
# sandbox that whoever runs the tests has chosen.
#
# A tab needs a web page, which this project hasn't, so one is made in a temporary folder.
import json
import os
import subprocess
import sys
import tempfile
from pathlib import Path

PAGE = """
import browser

port Site at "/" {
  spots(name: Str) -> List<List<Int>> at "GET /{name}.json"
}

var name = ""
var lightness: List<Int> = []

action paint() {
  skip if running

  @lightness = []
  spots = await Site.spots(@name)
  picture = Image()
  picture.src = "/{@name}.svg"
  await picture.decode()
  pen = OffscreenCanvas(picture.width, picture.height).get_context("2d")
    else panic("a new canvas has a 2D context")
  pen.draw_image(picture, 0, 0)
  pixels = pen.get_image_data(0, 0, picture.width, picture.height).data.list()
  @lightness = spots.map(spot => Int(pixels[4 * (spot[1] * picture.width + spot[0]) + 1]))
}

view Page() {
  <main>
    <input aria-label="Name" value={edit @name}/>
    <button on.click={paint()}>"Paint"</button>
    <p>"{@lightness}"</p>
  </main>
}
"""

STEPS = 'tab = open_tab("/"); tab.type("Name", "{}"); tab.click("Paint"); tab.texts(css("p"))[0]'


# Takes pairs of an SVG picture and some of its pixels. Returns a map for each, from those pixels to
# their lightness, from 0 to 255. If there's no browser to paint with, it skips the calling script.
def paint(orders):
    with tempfile.TemporaryDirectory() as folder:
        subprocess.run(["stet", "new", folder, "web"], stdout=subprocess.DEVNULL, check=True)
        site = Path(folder, "site")
        (site / "src/app.stet").write_text(PAGE)
        (site / "public").mkdir(exist_ok=True)
        for name, (picture, spots) in enumerate(orders):
            (site / f"public/{name}.svg").write_text(picture, encoding="utf-8")
            (site / f"public/{name}.json").write_text(json.dumps(spots))

        lines = [STEPS.format(name) for name in range(len(orders))]
        command = ["stet", "eval", "site/src/app.stet", "--json", "--for", "8m", *lines]
        report = json.loads(subprocess.run(command, cwd=folder, stdout=subprocess.PIPE).stdout)

    return [
        dict(zip(spots, lightness(line), strict=True))
        for (_, spots), line in zip(orders, report["lines"], strict=True)
    ]


def lightness(line):
    assert line["outcome"] == "ran", line["message"]
    shown = line["cases"][0]["results"][-1]
    if shown.startswith(("STOPPED: there's no Chromium", "STOPPED: Chromium didn't start")):
        reason = shown.removeprefix("STOPPED: ").partition(" The simulated browser")[0]
        Path(os.environ["SKIP_FILE"]).write_text(reason)
        sys.exit()

    assert shown.startswith('"['), shown
    return json.loads(shown.strip('"'))
