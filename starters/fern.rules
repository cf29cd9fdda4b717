# One stem curls with the spin, and puts out a pair of fronds at every touch.
title The Fern
spin right 2
wobble 1

leap  -> stem 64% left 10
stem  -> stem 89% spin right 3, frond 50% left 74 spin right 2, frond 50% right 74 spin left 2
frond -> frond 86%, leaf 46% left 62 spin right 8, leaf 46% right 62 spin left 8
leaf  -> leaf 66%
