# Notes

## Open questions
- **Which way up?** A reflection hangs from the bank that its tree would stand on, and this tree's
  trunk starts at the thrower. So the figure is at the top of each frame, the stone skips toward
  the viewer, and the "far bank" (far from the figure) is at the bottom.
- **How weak is a stone that sinks?** The spec doesn't say, and with a fixed answer a generous
  grammar would come to rest only after more hops than any file could hold. So each film has one
  sinking energy, which is the lowest that keeps its tree within `--hops`.

## Rules that must always hold
1. Every hop has less energy than the hop before it, so any grammar comes to rest.
2. Exactly one throw reaches the far bank, and it stops there. All the others end in the water.
3. Growth never shifts: what one frame shows is in the same place in every later frame.
4. When the stone skips on, everything that its rule allows happens. No possibility is left out.
5. The bright throw in the last frame is the one that crossed, from the figure to the bank.
6. The same rules and seed always make the same film.
7. A mistake in my rules is reported with its line, and never costs me a file.
