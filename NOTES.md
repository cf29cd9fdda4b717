# Notes

## Open questions
- Must rule 14 hold when a page treats two copies of the very same picture differently? They have
  the same bytes, by rule 6, and so the second shows the first one's drawings. Pasted into a page,
  they look and play as they do alone. But the second goes wrong if the page hides the first with
  `display: none`, or if a script starts or pauses just one. For now README.md says to use `<img>`
  for that. An option that names a copy would allow it inline.

## Rules that must always hold
1. Every hop has less energy than the hop before it, so any grammar comes to rest.
2. Exactly one throw reaches the far bank, and it stops there. All the others end in the water.
3. Growth never shifts: what one frame shows is in the same place in every later frame.
4. When the stone skips on, everything that its rule allows happens. No possibility is left out.
5. The bright throw in the last frame is the one that crossed, from the figure to the bank.
6. The same rules and seed always make the same film.
7. A mistake in my rules is reported with its line, and never costs me a file.
8. No run changes a file that reads as rules, among those that the program itself opens to save.
9. The first card shows my whole title.
10. Every hop of every film is where it was before.
11. In the playing film, no hop shows before the one it follows has come down, and the landing comes
    last. Once drawn, a hop stays where the strip has it, hidden only by the cards and the bright
    line.
12. At any moment, the playing film, the still and the cue sheet agree, dust and grain aside.
13. A film on calmer water is the film that I'd have got by raising the shares by hand, with the
    same seed and `--hops`.
14. A film looks the same beside other films as it does alone.
15. My rules mean the same, and are as safe from `--out`, however their lines end.

## Other rules
- The figure is at the top of each frame. The stone skips toward the viewer, and the far bank is at
  the bottom.
- `mirror` leaves an inherited spin alone, so the two halves of a mirrored fork curl the same way
  until a rule gives a new spin.
- Each film has one sinking energy, which is the lowest that keeps its tree within `--hops`.
- A stone also sinks when it has under 1% of the throw's energy, however large `--hops` is.
- A hop that would return to the thrower's bank falls short and sinks in the shallows, which reach
  out 15% as far as the throw. It's the only hop that's shorter than its energy.
- The touch that's farthest out lands, tip or not, and nothing grows from it. Of a tie, it's the one
  that grew first. It's carried a millionth of the throw farther, and the bank is put there.
- The far bank reaches out to the landing and falls back on both sides.
- The thrower's bank juts out less on a wide river, so that it never covers the shallows.
- A hop that would swing over a bank or out of the frame is drawn flatter. Its touches don't move.
- The bright line has a soft dark edge, so that it can be followed across any crowd. That dims the
  ghosts right beside it. Other ghosts that overlap add up, and a dense crown is a pale sheet.
- In the strip, the hop that lands is held back until the large frame.
- The strip always has six small frames and three cards. A tree of under five hops' depth is whole
  before the last small frame, and the remaining ones repeat it.
- Distances along the bank are drawn 1.25 times as long, or less if the tree wouldn't fit.
- A long title is set smaller, and never wrapped or cut. Its characters are Unicode's grapheme
  clusters, so a joined emoji is one.
- A title's words are set one space apart. A title with no words, as in `title # draft`, is a
  mistake.
- A skip with no rule, and a rule, setting or word that's given twice, are mistakes.
- A share that `--calm` would raise past 99% is refused, with its line and exit code 1, even if no
  hop would use it. The first such share is reported, and only once the rules as written have no
  mistake but a long title.
- `--print-rules` never minds how high `--calm` would raise a share, but N must still be 0 to 20.
- `--print-rules` onto a file that already holds just those bytes succeeds without writing it.
- Each hop of a beat takes its own flight time, at an even pace, so the weaker ones come down first.
- A card doesn't stop the river. A ring that's due to open behind one is open when it lifts.
- The playing film cuts from shot to shot, with no fades, and its ghosts are lit as in the large
  frame.
- The figure follows through for all of the first beat. In a film with no beats, it goes straight
  from winding up to watching.
- The bright line's own rings open in half a second too, or sooner if the end comes sooner, since
  nothing moves after it.
- A still has the same dust at every time, which is the dust that the playing film ends with.
- A time for `--still` may have leading zeros, and any number of digits.
