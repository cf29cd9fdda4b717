#!/usr/bin/env python3
# Reads the built program's films with a real XML parser, and makes one very large film.
import hashlib
import re
import xml.etree.ElementTree as xml

from program import stone, unstamped

SVG = "{http://www.w3.org/2000/svg}"


def digest_of(text):
    return hashlib.sha256(text.encode()).hexdigest()[:16]


def parsed(picture):
    root = xml.fromstring(picture)
    ids = [element.get("id") for element in root.iter() if element.get("id")]
    assert len(ids) == len(set(ids)), "two elements have the same id"
    wanted = set(re.findall(r'(?:href="|url\()#([\w-]+)', picture))
    assert wanted <= set(ids), f"nothing defines {wanted - set(ids)}"
    return root


def check(picture):
    root = parsed(picture)
    assert len([group for group in root if group.get("class") == "frame"]) == 10

    # The last card counts the ways that sank, and each of those has its blossom.
    blossoms = sum(use.get("href") == "#blossom" for use in root.iter(SVG + "use"))
    words = " ".join(text.text or "" for text in root.iter(SVG + "text"))
    counted = re.search(r"([\d,]+) ways?, it sank", words)
    assert blossoms == (int(counted[1].replace(",", "")) if counted else 0)
    return blossoms


# Checks the playing film, its last still and its cue sheet, and returns how many hops sink.
def check_playing(*arguments, rules=""):
    cues = stone(*arguments, "--cues", rules=rules)
    sinking = sum(map(int, re.findall(r"(\d+) sinking", cues)))
    for output in [["--play"], ["--still", "end"]]:
        root = parsed(unstamped(*arguments, *output, rules=rules))
        assert root.get("viewBox") == "0 0 1400 1050" and not {"width", "height"} & set(root.attrib)
        for element in root.iter():
            assert element.tag != SVG + "script" and not any(key.startswith("on") for key in element.attrib)
        assert sinking == sum(use.get("href").startswith("#blossom-") for use in root.iter(SVG + "use"))
    return sinking


for starter in ["willow", "elm", "fern"]:
    assert check(unstamped("--tree", starter)) == check_playing("--tree", starter) > 1000

for seed in range(-5, 25):
    assert check(unstamped("--seed", str(seed))) > 500

# Hops must stay where they are from one version to the next. These are digests of their drawings.
for arguments, digest in [
    ("--tree willow", "5a07b6bfb6168dc3"),
    ("--tree elm", "4130b0e5ae802983"),
    ("--tree fern", "cd7d3b58fa5311b0"),
    ("--seed 10", "92fb532d4078243f"),
]:
    hops = re.findall(r'<g id="growth-.*?</g>|<path id="crossing"[^>]*>', unstamped(*arguments.split()), re.S)
    assert digest_of("".join(hops)) == digest, f"{arguments}: a hop has changed"

# The strip shares its drawing code with the playing film, and mustn't change for that one's sake.
for arguments, digest in [
    ("--tree willow", "dd59ff6f9c1a247a"),
    ("--tree elm", "93de28d4812adfce"),
    ("--tree fern", "7bfb65a4d00ea075"),
    ("--seed 10", "75ec1db66d75dfab"),
]:
    assert digest_of(unstamped(*arguments.split())) == digest, f"{arguments}: the strip has changed"

assert stone("--seed", "9") == stone("--seed", "9")
assert check(unstamped("-", rules='title <b>"Ash" & \x01 Öl\na -> sinks')) == 0
assert check(unstamped("-", "--hops", "200000", rules="a -> a 99% left 20, a 99% right 20")) > 90000
assert check_playing("-", rules='title <script>"Ash" & \x01 Öl\n"/><script> -> sinks') == 0
assert check_playing("-", "--hops", "200000", rules="a -> a 99% left 20, a 99% right 20") > 90000

# The calmest water makes the same very large film as raising the shares by hand.
by_hand = stone("-", "--hops", "200000", rules="a -> a 99% left 20, a 98% right 20")
assert stone("-", "--hops", "200000", "--calm", "20", rules="a -> a 79% left 20, a 78% right 20") == by_hand
