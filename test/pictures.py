#!/usr/bin/env python3
# Reads the built program's films with a real XML parser, and makes one very large film.
import os
import re
import subprocess
import xml.etree.ElementTree as xml

SVG = "{http://www.w3.org/2000/svg}"


def film(*arguments, rules=""):
    command = [os.environ["PROGRAM"], *arguments]
    return subprocess.run(command, input=rules.encode(), stdout=subprocess.PIPE, check=True).stdout


def check(picture):
    root = xml.fromstring(picture)
    ids = [element.get("id") for element in root.iter() if element.get("id")]
    assert len(ids) == len(set(ids)), "two elements have the same id"
    wanted = set(re.findall(r'(?:href="|url\()#([\w-]+)', picture.decode()))
    assert wanted <= set(ids), f"nothing defines {wanted - set(ids)}"
    assert len([group for group in root if group.get("class") == "frame"]) == 10

    # The last card counts the ways that sank, and each of those has its blossom.
    blossoms = sum(use.get("href") == "#blossom" for use in root.iter(SVG + "use"))
    words = " ".join(text.text or "" for text in root.iter(SVG + "text"))
    counted = re.search(r"([\d,]+) ways?, it sank", words)
    assert blossoms == (int(counted[1].replace(",", "")) if counted else 0)
    return blossoms


for starter in ["willow", "elm", "fern"]:
    assert check(film("--tree", starter)) > 1000

for seed in range(-5, 25):
    assert check(film("--seed", str(seed))) > 500

assert film("--seed", "9") == film("--seed", "9")
assert check(film("-", rules='title <b>"Ash" & \x01 Öl\na -> sinks')) == 0
assert check(film("-", "--hops", "200000", rules="a -> a 99% left 20, a 99% right 20")) > 90000
