# Reviews

## 2027-01-06, at 4031fc8

**No bug was found.**

### What was tried
- 2,000 random grammars, with ties, half turns, shares of 1% and 99%, extreme seeds and `--hops`
  from 1, in all four outputs. None panicked, and every SVG parsed. With `--calm`, each had the same
  bytes as the rules raised by hand, or was refused at the same line. The 1,194 with no wobble had
  the same cue sheet as a Python model, which was written after reading the code.
- Odd titles, names and numbers, CR LF, a byte-order mark, the same rules twice, the willow cut
  short at every byte, a film piped in as rules, and the edges of `--calm` and `--still`.
- `--out` onto rules through links and descriptors, onto long rules, and onto rules that appeared
  while the tree grew: all were refused. Also pipes, folders, a full or closed output, and Ctrl-C or
  a kill during a save. Those two leave the old file, and a hidden part that the next save clears.
- A million hops, 200,000 rules, 200,000 outcomes and a 5 MB title. The most that any took was
  about 4 seconds and 440 MB.
- In Chromium, a look at 12 strips and stills, with each starter at its highest `--calm`. The
  playing film matched its still at 21 moments of seven calm or odd films.

### For the owner to decide
README.md or NOTES.md gives each of these, so none is counted as a bug. Each could hurt a user.

1. **Rules with one mistake can be lost.** Print the willow to mine.rules, and raise its 96% to 101%
   by hand. Then `stone --seed 10 --print-rules -o mine.rules` replaces it without a word, and exits
   with 0. `stone mine.rules --print-rules > mine.rules` empties even good rules. Earlier tickets
   left both unprotected. Is that still what you want?
2. **Rules that are saved during the program's own save are lost.** Rules written to x while
   `stone --tree elm --calm 15 --hops 1000000 -o x` was saving were replaced, with exit code 0. That
   save took a tenth of a second, for 140 MB. Is so short a gap acceptable?
3. **`--calm 5`, the ticket's own example, gives no willow.** `stone --tree willow --calm 5` exits
   with 1, at line 11's 96%. Of seeds 1 to 200, 21 are refused at `--calm 5`, 50 at 10 and 197 at
   20. Those at 10 include the default seed, so plain `stone --calm 10` names a line of rules that
   the user has never seen. This is the open question in NOTES.md.
4. **Hops that the landing removes can use up nearly all of `--hops`.** With no options, these rules
   leave 16 ghosts, though 3,000 hops are allowed. `far` lands, so nothing that follows it is ever
   shown. Yet with `far -> sinks`, the same hop lands among 288 ghosts. Should unseen hops count?

       leap -> far 99%, twig 40% left 60
       far  -> back 50% left 180
       back -> back 80% left 20, back 80%, back 80% right 20
       twig -> twig 60% left 20, twig 60% right 20

## 2027-01-06, at 6875f6b (a second review)

**One small bug was found.**

### Bug: a title with keycap emoji is cut off
Give these rules, with no options or with `--play`. Each digit is followed by U+FE0F and U+20E3.

    title Pi 3️⃣.1️⃣4️⃣1️⃣5️⃣9️⃣2️⃣6️⃣5️⃣3️⃣5️⃣8️⃣9️⃣7️⃣9️⃣ Skips
    a -> sinks

- **The right answer** is the whole title, set smaller. NOTES.md's rule 9 is "The first card shows my
  whole title", and it adds that a title is "never wrapped or cut". README.md says that the widths
  of such characters are estimated, but neither rule makes an exception for them.
- **What the program did:** it exited with 0. In Chromium, with Noto Color Emoji, the line runs over
  the border and off both sides of the card. "or," is gone, as are part of the P and most of
  "Skips". The shorter `title 1️⃣ 2️⃣ 3️⃣ 4️⃣ 5️⃣ 6️⃣ 7️⃣ 8️⃣ 9️⃣ skips` is whole, but crosses the ornaments.

### What was tried
- In Chromium, titles in Cyrillic, Hebrew and Arabic, with long arrows, and of 207 characters. All
  of those fit. No font for Chinese or for Indian scripts was at hand.
- A look at nine odd trees, such as a sideways one, a tie and one 459 hops deep. With its animations
  removed, the playing fern looks like `--still end`. Pasted alone into a web page, it starts to
  play. Seeking back and forth in it wasn't checked, since the script for that didn't run.
- The cue sheets of 5,000 seeds' rules, of each starter at 300 seeds, and of 2,800 runs with `--calm`
  or `--hops 100`, less those that were refused. At 3,000 hops, none had under 2,000 ghosts, so the
  last review's gap 4 showed in none of them.
- `--out` onto rules by a trailing slash, by `..` through links and missing folders, through /proc,
  and by a name that isn't UTF-8: the rules were always kept. Twelve runs saving to one file at
  once, ten times over, always left one whole film.
- Twenty odd spellings and repeats of options, a closed standard input, and titles of 200,000 flags or
  joined emoji, or of 400,000 accents.
- Each starter at the largest `--hops`, in under a second. Stills of a million hops took 4 seconds,
  and a strip of ten million took 38 seconds and 4.3 GB, in line with README.md.

### For the owner to decide
The last review's four are still open. These aren't counted as bugs, but each could hurt a user.

1. **Of two films pasted into one web page, the second shows the first one's tree.** Paste the output
   of `stone --tree elm --still end`, and then of `stone --tree fern --still end`, into one HTML
   file. The second picture has the elm's ghosts, bright line and bank, with the fern's splashes and
   stone adrift over them. As images, films don't mix. README.md lists "a page's own SVG" as a way
   to show a film, and gives no warning. Should a page be able to hold two?
2. **Rules whose lines end in a lone CR can be half read, without a word.** All that follows the
   first comment is dropped. This makes a film with no title. Should such a file be read or refused?

       printf 'a -> a 70%% left 20, a 60%% right 30 # fork\rtitle Mine\rwobble 0\r' | stone -

3. **A very long title shrinks until it can't be seen.** At the strip's own size, "The long slow
   river and the stone" six times over is too small to read, and 30 times over it doesn't show at
   all. Is that acceptable under rule 9?
