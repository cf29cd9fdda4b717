# Runs the built program for the other scripts.
import os
import re
import subprocess


# What the program prints, with `rules` as its standard input. It has to succeed.
def stone(*arguments, rules=""):
    return subprocess.check_output([os.environ["PROGRAM"], *arguments], input=rules.encode()).decode()


# The picture that it prints, without the stamp that begins each id and each mention of one.
def unstamped(*arguments, rules=""):
    picture = stone(*arguments, rules=rules)
    stamp = re.search(r' id="(s[0-9a-f]{16}_)', picture)[1]
    assert set(re.findall(r'(?: id="|href="#|url\(#)(.{18})', picture)) == {stamp}, "an id lacks the stamp"
    return picture.replace(stamp, "")
