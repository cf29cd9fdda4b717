#!/usr/bin/env python3
# Has a real browser paint some films, since only pixels show whether the grain, the dark corners or
# the waves hide the tree, or the tree hides the bright line. Each film is compared with a copy that
# has no ghosts.
import math
import re
import statistics
import xml.etree.ElementTree as xml

import darkroom
from program import unstamped

# The strip's frames, in reading order. A scene shows the river.
FRAMES = ["card", "scene", "scene", "scene", "card", "scene", "scene", "scene", "card", "scene"]

# The bright line and its edge may cover a ghost that's within this many pixels of their middle.
LINE_REACH = 14


def numbers(text):
    return [float(number) for number in re.findall(r"-?[\d.]+", text)]


# The four points of each curve in an element, where a frame puts them on the page.
def curves(element, frame):
    left, top, scale = numbers(frame.get("transform"))
    paths = [numbers(path) for part in element.iter() for path in part.get("d", "").split("M")[1:]]
    return [[(left + scale * x, top + scale * y) for x, y in zip(path[::2], path[1::2])] for path in paths]


# Points from one end of a curve to the other, about two pixels apart.
def along(curve):
    steps = math.ceil(math.dist(curve[0], curve[3]) / 2)
    for gone in (step / steps for step in range(steps + 1)):
        pulls = [math.comb(3, at) * gone**at * (1 - gone) ** (3 - at) for at in range(4)]
        yield tuple(sum(pull * point[axis] for pull, point in zip(pulls, curve)) for axis in [0, 1])


def pixel(point):
    return int(point[0]), int(point[1])


def around(spot):
    return [(spot[0] + right, spot[1] + down) for right in [-1, 0, 1] for down in [-1, 0, 1]]


# The pixels to the left of a curve, and then those to its right, at each step along it.
def flanks(curve):
    points = list(along(curve))
    for (x, y), ahead in zip(points, points[1:]):
        angle = math.atan2(ahead[1] - y, ahead[0] - x)
        for side in [angle - math.pi / 2, angle + math.pi / 2]:
            yield [pixel((x + away * math.cos(side), y + away * math.sin(side))) for away in range(2, 11)]


class Film:
    def __init__(self, picture):
        root = xml.fromstring(picture)
        named = {element.get("id"): element for element in root.iter()}
        frames = [group for group in root if group.get("class") == "frame"]
        scenes = [frame for frame, kind in zip(frames, FRAMES, strict=True) if kind == "scene"]
        self.picture = picture

        # Each scene after the first adds a layer of growth, but for the large one, which has all five.
        layers = [named[f"growth-{layer}"] for layer in range(1, 6)]
        self.ghosts = [
            [pixel(curve[3]) for layer in layers[:at] for curve in curves(layer, scene)]
            for at, scene in enumerate(scenes)
        ]
        crossing = curves(named["crossing"], scenes[-1])
        self.line = [pixel(point) for curve in crossing for point in along(curve)]
        self.flanks = [list(flanks(curve)) for curve in crossing]
        self.skies = []
        for left, top, scale in (numbers(scene.get("transform")) for scene in scenes):
            sky = [(700, 40), (30, 30), (1370, 30)]
            self.skies.append([pixel((left + scale * x, top + scale * y)) for x, y in sky])

    # What the darkroom is to paint: the film, and the film without its ghosts.
    def orders(self):
        spots = {near for ghosts in self.ghosts for spot in ghosts for near in around(spot)}
        spots = sorted(spots.union(self.line, *self.skies, *sum(self.flanks, [])))
        return [(self.picture, spots), (re.sub(r'<use href="#growth-\d"/>', "", self.picture), spots)]

    def faults(self, seen, unseen):
        *small, large = self.ghosts
        clear = [spot for spot in large if all(math.dist(spot, point) > LINE_REACH for point in self.line)]
        assert len(clear) > 0.8 * len(large), "too few ghosts are clear of the bright line to judge"
        for at, spots in enumerate(small[1:] + [clear], 1):
            # Each pixel is compared with itself, so dust or the shore beside a ghost doesn't count.
            gains = [max(seen[near] - unseen[near] for near in around(spot)) for spot in spots]
            if min(gains) < 12:
                yield f"a ghost is hidden in scene {at}"
            if statistics.median(gains) < 45:
                yield f"the ghosts are faint in scene {at}"

        usual_ghost = statistics.median(max(map(seen.get, around(spot))) for spot in large)
        if any(seen[spot] <= usual_ghost + 50 for spot in self.line):
            yield "the bright line is dim"
        if any(seen[corner] >= seen[middle] / 2 for middle, *corners in self.skies for corner in corners):
            yield "a corner is light"
        yield from self.edge_faults(seen)

    def edge_faults(self, seen):
        for number, hop in enumerate(self.flanks, 1):
            # In a tight zigzag, some flanks lead into the line's next hop. A ring crosses a few more.
            outward = [flank for flank in hop if all(math.dist(flank[-1], point) > 7 for point in self.line)]
            if outward and statistics.median(min(map(seen.get, flank)) for flank in outward) > 128:
                yield f"the bright line has no dark edge in hop {number}"


# A film with a white sheet for its ghosts, which is as light as any crowd of them could be.
class Whiteout(Film):
    def orders(self):
        sheet = self.picture.replace('<use href="#growth-5"/>', '<rect width="1400" height="1050" fill="#fff"/>')
        assert sheet != self.picture
        return [(sheet, sorted(set(self.line).union(*sum(self.flanks, []))))]

    def faults(self, seen):
        if any(seen[spot] < 220 for spot in self.line):
            yield "the bright line is dim"
        yield from self.edge_faults(seen)


# Maps each film's name to a list of what's wrong with it.
def judge(films):
    orders = {name: film.orders() for name, film in films.items()}
    painted = iter(darkroom.paint(sum(orders.values(), [])))
    return {name: list(films[name].faults(*(next(painted) for _ in orders[name]))) for name in films}


def altered(picture, pattern, replacement):
    changed, count = re.subn(pattern, replacement, picture)
    assert count == 1, f"the film has {count} of {pattern}"
    return changed


starters = [f"--tree {tree} --seed {seed}" for tree in ["willow", "elm", "fern"] for seed in [1, 2, 3]]
good = {arguments: Film(unstamped(*arguments.split())) for arguments in starters}
dense = "a -> a 60% left 8, a 60% right 8, a 61%"
good["a dense crown"] = Film(unstamped("-", rules=dense))

# These end in a few short hops, one long one, hundreds of tiny ones and a zigzag.
zigzag = "a -> b 70% left 60\nb -> b 88% right 120 mirror"
for rules in [dense, "a -> sinks", "wobble 0\nspin left 0\na -> a 98%", zigzag]:
    good[f"a whiteout of {rules!r}"] = Whiteout(unstamped("-", rules=rules))

# These show that the checks can fail. Each has the fault that must be found in it.
elm = unstamped("--tree", "elm", "--hops", "300")
spoiled = {
    "heavy waves": (altered(elm, r'fill="(#1e2226)" [^/]*', r'stroke="\1" stroke-width="4"'), "hidden"),
    "heavy grain": (altered(elm, r'(<feColorMatrix values="[^"]*) [^ "]+"', r'\1 .7"'), "faint"),
    "no edge": (altered(unstamped("-", rules=dense), r'<use href="#crossing" stroke="[^>]*>', ""), "edge in hop 8"),
}

found = judge(good | {name: Film(picture) for name, (picture, _) in spoiled.items()})
complaints = [f"{name}: {fault}" for name in good for fault in found[name]]
assert not complaints, "\n".join(complaints)
for name, (_, wanted) in spoiled.items():
    assert any(wanted in fault for fault in found[name]), f"{name} went unnoticed: {found[name]}"
