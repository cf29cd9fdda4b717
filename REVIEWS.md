# Reviews

## 2027-01-06, at 4031fc8

**No bug was found.**

### What was tried
- 2,000 random grammars, with ties, half turns, shares of 1% and 99%, extreme seeds and `--hops`
  from 1, in all four outputs. None panicked, and every SVG parsed. With `--calm`, each had the same
  bytes as the rules raised by hand, or was refused at the same line. The 1,194 with no wobble had
  the same cue sheet as a Python model, which was written after reading the code.
- Odd titles, names and numbers, CR LF, a byte-order mark, the same rules twice, the willow cut
  short at every byte, a film piped in as rules, and the edges of `--calm` and `--still`.
- `--out` onto rules through links and descriptors, onto long rules, and onto rules that appeared
  while the tree grew: all were refused. Also pipes, folders, a full or closed output, and Ctrl-C or
  a kill during a save. Those two leave the old file, and a hidden part that the next save clears.
- A million hops, 200,000 rules, 200,000 outcomes and a 5 MB title. The most that any took was
  about 4 seconds and 440 MB.
- In Chromium, a look at 12 strips and stills, with each starter at its highest `--calm`. The
  playing film matched its still at 21 moments of seven calm or odd films.

### For the owner to decide
README.md or NOTES.md gives each of these, so none is counted as a bug. Each could hurt a user.

1. **Rules with one mistake can be lost.** Print the willow to mine.rules, and raise its 96% to 101%
   by hand. Then `stone --seed 10 --print-rules -o mine.rules` replaces it without a word, and exits
   with 0. `stone mine.rules --print-rules > mine.rules` empties even good rules. Earlier tickets
   left both unprotected. Is that still what you want?
2. **Rules that are saved during the program's own save are lost.** Rules written to x while
   `stone --tree elm --calm 15 --hops 1000000 -o x` was saving were replaced, with exit code 0. That
   save took a tenth of a second, for 140 MB. Is so short a gap acceptable?
3. **`--calm 5`, the ticket's own example, gives no willow.** `stone --tree willow --calm 5` exits
   with 1, at line 11's 96%. Of seeds 1 to 200, 21 are refused at `--calm 5`, 50 at 10 and 197 at
   20. Those at 10 include the default seed, so plain `stone --calm 10` names a line of rules that
   the user has never seen. This is the open question in NOTES.md.
4. **Hops that the landing removes can use up nearly all of `--hops`.** With no options, these rules
   leave 16 ghosts, though 3,000 hops are allowed. `far` lands, so nothing that follows it is ever
   shown. Yet with `far -> sinks`, the same hop lands among 288 ghosts. Should unseen hops count?

       leap -> far 99%, twig 40% left 60
       far  -> back 50% left 180
       back -> back 80% left 20, back 80%, back 80% right 20
       twig -> twig 60% left 20, twig 60% right 20
