# Every Way the Stone Went

A figure on a riverbank has one flat stone. `stone` grows a tree from all the skips that it might
have made, and prints a silent film of it as one SVG: a strip of frames, or a film that plays. The
tree hangs in the river like a reflection, and the last frame picks out the one throw that crossed.

## Your first film

Run these from the project's folder. They build the program, and film the willow:

    stet build
    cp tmp/main tmp/stone
    tmp/stone --tree willow -o tmp/willow.svg

Open tmp/willow.svg in a browser to see the strip. Without `-o`, or its long form `--out`, the
picture is printed. `--out` won't replace a file of rules, though [that has limits](#your-files).

A tree grows from a few rules for what a skip can become. `--tree` takes them from a starter, which
is `willow`, `elm` or `fern`. You can also let a seed write them, and then print them to edit:

    tmp/stone --seed 10 -o tmp/ten.svg
    tmp/stone --seed 10 --print-rules -o tmp/mine.rules
    tmp/stone tmp/mine.rules --seed 10 --hops 800 -o tmp/mine.svg

`--seed` is 1 by default, and also decides the stone's wobble. `--hops` is the most hops to grow,
and is 3,000 by default. The fewer you allow, the sooner a tiring stone sinks.

## Writing rules

This saves three rules in a file, and films them:

    cat > tmp/alder.rules <<'END'
    # The first rule is the throw.
    title The Alder
    spin right 2
    wobble 5
    leap -> leap 80%, veer 62% left 35, veer 55% right 42
    veer -> leap 78% spin left 6, plop 40% right 30
    plop -> sinks
    END
    tmp/stone tmp/alder.rules -o tmp/alder.svg

A rule lists all that a skip becomes when it touches the water. Each outcome names a rule, and the
share of the energy that it keeps, from 1% to 99%. A hop is as long as its energy. These words
may follow the share:

| Words | Meaning |
|-|-|
| `left 30`, `right 30` | Veer by up to 180 degrees, toward that side of the picture when heading out. |
| `spin left 6` | Curl by so many degrees in this hop, and in each that follows from it. |
| `drift 70%` | Turn this much of the way back toward the thrower's bank, as a willow's strands do. |
| `mirror` | Swap the words left and right in the rules that follow from this hop. A spin that the stone already has keeps its direction. |

The settings are optional. `title` goes on the first card, and `spin` is the throw's (right 3 by
default). With `wobble N` (0 to 90, and 4 by default), each hop strays by up to N degrees and loses
up to N% more energy. starters/ has three full examples.

The touch that's farthest out is the one that lands, and nothing grows from it. So rules whose every
skip turns for home, like `a -> a 80% left 30 drift 100%, a 80% right 30 drift 100%`, leave no
ghosts: the throw itself lands.

A `#` starts a comment, but in a title only if it's a whole word. So `title Opus #2 # draft` gives
"Opus #2". A title may have `->` too, except at its start, which would make a rule named title.
It can have at most 100 characters, as [Long titles](#long-titles) explains.

A line ends with LF, CR LF or a lone CR, in any mixture.

## Playing the film

In place of the strip, you can have one of these, from the same tree and scenery:

    tmp/stone --tree elm --play -o tmp/elm.svg         # plays once, even as a web page's image
    tmp/stone --tree elm --cues                        # lists the shots, and when each begins
    tmp/stone --tree elm --still 15.3 -o tmp/wall.svg  # the picture at 15.3 seconds, or at `end`

The playing film is one frame that fits its window, and has no script. A viewer that can't animate
shows its last picture. These are its shots:

| Cue | Seconds | What's seen |
|-|-|-|
| `title` | 4 | The first card. |
| `one stone` | 2 | The figure winds up. |
| `beat N` | Its longest flight | Every branch's Nth hop flies, but for the one that lands. The cue counts them, and those that sink. Rings open in the half second after each touch. |
| `card: every way` | 3 | This follows the first beat that ends in a fork, if any does. |
| `stillness` | 2 | All the ghosts. |
| `card: one way` | 3 | The last card. |
| `bright N` | That hop's flight | The bright line follows the crossing's Nth hop. The cue names its rule. |
| `end` | It stays | The stone rests on the bank, and the figure waves. |

A flight takes 2 seconds times the hop's share of the throw's energy, rounded up to a tenth. A
still's time has at most one decimal, and any time from the end onward gives the same picture.

## Calmer water

For longer limbs and a shorter trunk, `--calm N` adds N points to every outcome's share of the
energy. N is a whole number from 0 to 20, and is 0 by default.

    tmp/stone --tree elm --calm 5 -o tmp/calm-elm.svg

With `--calm 5`, the first of these rules grows as if you had written the second:

    leap -> leap 80%, veer 62% left 35 drift 40%
    leap -> leap 85%, veer 67% left 35 drift 40%

It works wherever the rules come from, and with the strip, `--play`, `--still` and `--cues`.
`--print-rules` still gives the rules as they were written.

**A share can't be raised above 99%,** since every hop has to lose energy. That's a mistake, just as
if you had written it, so the run names its line and exits with 1. The willow takes `--calm` up to
3, the fern 10 and the elm 15. To go further, print the rules and lower the share that's named.

## Limits and warnings

### Your files
`--out` won't replace a file that reads as rules, and exits with 2 instead. The one exception is
`--print-rules` of exactly what the file already holds. A file that can't be read is left alone,
with 3. **Rules with a mistake in them aren't protected,** since they can't be told from other text,
unless it's only a title that's too long. Nor is a file that you have the shell write, with `>` or
`>>`.

### Exit codes
The exit code is 1 for a mistake in the rules, 2 for a wrong option or a file that can't be read,
3 if the output can't be written, and 141 if it's piped to a program that stops reading too soon.

### Long titles
**A title can have at most 100 characters,** counted as a reader would, so a keycap, a flag or an
accented letter is one. So is the space between two words, while "or," and a comment don't count.
With more, the strip, `--play`, `--still` and `--cues` name its line and exit with 1, unless there's
another mistake to report. `--print-rules` still gives such rules, and `--out` won't replace them.

A long title is set smaller, to stay clear of the card's ornaments. The viewer picks the font, so
widths are estimated, by one rule for emoji: each gets 1.25 times the font's size, and so does any
character with a keycap, a skin tone or the emoji selector U+FE0F. **No character gets more,** so a
title of wider ones may still cross the ornaments or be cut off. A joined emoji is wider if the font
draws it in pieces, and so are a few signs and letters, such as ﷽.

### Large trees
`--hops` can be from 1 to 1,000,000. A million take 4 or 5 seconds and 600 MB, but a browser is far
slower: Chromium took 13 seconds to show 50,000, and minutes for 200,000.

### How smoothly a film plays
The willow lasts 33 seconds, the elm 30 and the fern 43. These are their frames a second in Chromium
156, on four cores with no GPU. No other browser was tried.

| Shown | In the thickest beats | Along the bright line | Otherwise |
|-|-|-|-|
| As a page's own SVG, 1,000 pixels wide | 27 to 41 | 60 or more | About 60 |
| As an image, 1,000 pixels wide | 42 to 56 | 42 to 55 | About 60 |
| As an image, 2,000 pixels wide | 13 to 26 | 13 to 25 | 30 to 60 |

So the starters are smooth in an ordinary window, and jerky in places as a very large image.
A much larger tree doesn't play smoothly: with `--hops 20000`, the elm froze for 4 seconds.

### Several films in one web page
Strips, stills and playing films can be pasted into one page, and each looks as it does alone. Every
id in a picture begins with a hash of that picture, so different ones keep to their own drawings.

Two copies of the very same picture have the same bytes, and so the second shows the first one's
drawings. That only matters if your page treats them differently: by hiding the first with
`display: none`, or by a script that starts or pauses one without the other. Then use `<img>`.

## What's proved, and what's tested

The proofs cover the tree's hops, their timing, and when a run may save. They don't say which way a
hop goes or how far, and they say nothing of what's drawn or what the cue sheet prints. It's only
tested that your rules, `--seed`, `--hops` and `--calm` are the ones that the film is made from.
`stet prove` checks the proofs, and `stet test --scripts` runs the tests.

### What's proved
These hold of the tree, for any rules and seed, unless the program panics:
- Every hop has less energy than its parent, and growth ends, with no more hops than `--hops`, and
  never over a million.
- A stone that skips on becomes every outcome of its rule, once each, and nothing else. Each new hop
  keeps its outcome's share of the energy, less what the wobble may take, and follows the rule that
  the outcome names.
- A stone sinks only if its rule says so, if it's in the shallows by the thrower's bank, or if it
  has too little energy. The least that it needs is the same all through a film: 1% of the throw's,
  or just enough more to keep the tree within `--hops`.
- Exactly one hop reaches the far bank, and no hop follows it. The others end between the banks.
- The hop that lands is the one that ends farthest out, or of a tie, the first to grow. The landing
  removes only the hops that would have come after it, though they still count toward `--hops`.
- The crossing that's found is an unbroken chain of hops from the throw to the landing. That each
  of them gets its part of the bright line is only tested.

These hold of the timing that's planned for the pictures:
- Each small frame of the strip goes at least as far along the branches as the one before, and the
  last goes to their ends.
- In the playing film, each shot begins as the one before ends.
- Each hop takes off as its beat begins, flies for its flight time, and is down by the beat's end.
  The one that lands has a bright shot in place of a beat.
- No hop takes off before its parent has come down. The one that lands takes off after all the
  others are down, and ends the film.

These hold of `--calm`, for any rules:
- Raising the shares adds exactly N to each one, and changes nothing else in the rules. With 0, it
  changes nothing at all.
- Raising them fails if, and only if, a share would pass 99%, and then no film is saved or printed.

These hold of every run:
- Nothing is saved until the rules have been read and reading them has found no mistake, and only
  saving changes a file. Finding the mistakes is only tested.
- No tree is grown, for any picture or cue sheet, until its rules have passed the check on the
  title's length. What that check refuses is only tested.
- Nothing is saved to `--out` unless the program has looked there and found no rules. Recognizing
  them is only tested. Rules that another program writes there during the save itself are lost.
- Nothing but saving uses the clock or any chance besides the seed's. Growing and drawing use no
  file. That a whole run repeats its film, byte for byte, is only tested.

### What's only tested
**Where hops go** is only tested. That covers their lengths, and the veer, spin, drift, mirror and
wobble. test/pictures.py also checks that the hops of four films haven't moved since earlier
versions, and that their strips have the same bytes, but for the hash in their ids.

**All of the drawing** is only tested. src/audience.tests reads the finished strips of generated
films, of up to 150 hops. It checks that nothing shifts between frames, that the throw starts at the
figure, and that the captions are true. Each ghost and the bright line have to follow their hops in
a paint that shows, and every sinking has to have a blossom. One touch has to be on the far bank and
the rest on water, with every flight over the water and nothing growing on land.

**The playing film** is tested against the cue sheet and the still. src/cues.tests compares the
shots' order and lengths, and the cue sheet's counts and names, with a slow count. src/cinema.tests
reads the film and its still at any tenth of a second, and expects just as much of the strip's large
frame as the cue sheet allows.

**How a picture looks** is tested in Chromium, by two scripts. test/playing.py paints the starters
as images at 13 moments, and compares them with their stills. test/pixels.py paints the starters at
seeds 1 to 3, to see that the strip's ghosts show through the waves, the grain and the dark corners.
It also looks for the bright line's dark edge, from the figure to the bank, over a dense crown and
over pure white. src/audience.tests finds that edge in the SVG, with no browser.

Both scripts use Stet's test tab, and are skipped, with the reason, if Chromium is missing or won't
start. Root can't have Chromium's sandbox, and it's up to you whether to go without, by
STET_NO_BROWSER_SANDBOX=1.

**Pictures that share a web page** are tested in generated pairs, by src/gallery.tests. Each has to
look as it does alone, and two that differ at all must share no id. That rests on a 64-bit hash.

**A title** is tested to reach the film whole. It's tested to fit its card if it's ASCII in
Liberation Serif or emoji in Noto Color Emoji. Other fonts and characters are estimated.

**Reading rules** is only tested, however their lines end, and so are a mistake's line and the rules
that seeds write. With `--calm`, the tests expect each output to have the same bytes as if the
rules' text were raised by hand, and a refusal to name the same line.

**Failures** are only tested too. The tests check that a failed save leaves the old file, and that
none of their inputs causes a panic. Indexes and arithmetic are checked as the program runs.
