# Notes

## Rules that must always hold
1. Every hop has less energy than the hop before it, so any grammar comes to rest.
2. When the stone skips on, everything that its rule allows happens. No possibility is left out.
3. Exactly one throw reaches the far bank, and it stops there. All the others end in the water. The
   bright throw in the last frame is that one, from the figure to the bank.
4. Growth never shifts: what one frame shows is in the same place in every later frame. In the
   playing film, a hop that's drawn stays where the strip has it, hidden only by the cards and the
   bright line.
5. In the playing film, no hop shows before the one it follows has come down, and the landing comes
   last.
6. At any moment, the playing film, the still and the cue sheet agree, dust and grain aside.
7. The same rules and seed always make the same film.
8. A film on calmer water is the film that I'd have got by raising the shares by hand, with the same
   seed and `--hops`.
9. The first card shows my whole title.
10. My rules mean the same however their lines end, and a mistake in them is reported with its line.
11. My files are safe. A mistake in my rules never costs me one. Of the files that the program
    itself opens to save, no run changes one that reads as rules, however its lines end.
12. A film looks the same beside other films as it does alone. But two copies of the very same
    picture may share their drawings, so a page that treats them differently has to use `<img>`.

## Other rules
These are the ones that neither SPEC.md nor README.md gives.

### Reading rules
- A skip with no rule is a mistake. So is a rule, setting or word that's given twice, and a title
  with no words, as in `title # draft`.
- A title's words are set one space apart, on one line that's never wrapped or cut. Its characters
  are Unicode's grapheme clusters, so a joined emoji is one.
- A share that `--calm` would raise past 99% is refused even if no hop would use it. The first such
  share is reported, and only once the rules as written have no mistake but a long title.
- `--print-rules` never minds how high `--calm` would raise a share, but N must still be in range.
- When `--print-rules` finds its own bytes at `--out`, it succeeds without writing the file.

### The river
- The figure is at the top of each frame. The stone skips toward the viewer, and the far bank is at
  the bottom.
- A hop that would return to the thrower's bank falls short, at the edge of the shallows, which
  reach out 15% as far as the throw. It's the only hop that's shorter than its energy.
- The thrower's bank juts out less on a wide river, so that it never covers the shallows.
- The hop that lands is carried a millionth of the throw farther. The far bank reaches out to that
  spot, and falls back on both sides.
- Distances along the bank are drawn 1.25 times as long, or less if the tree wouldn't fit.
- A hop that would swing over a bank or out of the frame is drawn flatter. Its touches don't move.
- Ghosts that overlap add up, so a dense crown is a pale sheet. The bright line's soft dark edge
  dims those right beside it, so that the line can be followed across any crowd.

### The strip
- It always has six small frames and three cards. A tree of under five hops' depth is whole before
  the last small frame, and the remaining ones repeat it.
- The hop that lands is held back until the large frame.

### The playing film and its stills
- The film cuts from shot to shot, with no fades, and its ghosts are lit as in the large frame.
- Each hop of a beat flies at an even pace, and the weaker ones come down first.
- A card doesn't stop the river. A ring that's due to open behind one is open when it lifts.
- The figure follows through for all of the first beat. In a film with no beats, it goes straight
  from winding up to watching.
- The bright line's own rings open in half a second too, or sooner if the end comes sooner, since
  nothing moves after it.
- A still has the same dust at every time, which is the dust that the playing film ends with.
- A time for `--still` may have leading zeros, and any number of digits.
