# Three limbs rise like a vase, and spread into a round crown.
title The Elm
spin right 1
wobble 8

leap  -> limb 66% left 23 spin right 7, limb 68% right 1, limb 64% right 25 spin left 7
limb  -> bough 84% left 12 spin left 2, bough 80% right 14 spin right 2 mirror, twig 42% right 44
bough -> bough 78% left 13 spin left 3, bough 62% right 24 spin right 5 mirror, twig 38% left 52
twig  -> twig 76% left 22, twig 66% right 28
