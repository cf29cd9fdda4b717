# The boughs arch over, and long strands drift back toward the thrower.
title The Willow
spin right 2
wobble 5

leap   -> limb 60% left 27 spin left 4, crown 70% right 2, limb 60% right 28 spin right 4 mirror
crown  -> limb 68% left 15, limb 67% right 14 mirror
limb   -> bough 76% left 22 spin left 8, bough 90% right 8 spin left 4, arch 66% right 30 mirror
bough  -> arch 62% left 20, arch 74% right 6
arch   -> arch 72% spin left 32, strand 54% left 22 spin left 0 drift 75%
strand -> strand 96% drift 70% mirror, leaf 28% left 28
leaf   -> sinks
