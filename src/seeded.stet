// Lets a seed write the rules. It picks a habit of growth, and then the numbers for it, since rules
// that are wholly random make a tangle far more often than a tree.
import random

table Habit | names: List<Text> {
  spreading | ["Elm", "Oak", "Linden", "Chestnut"]
  weeping   | ["Willow", "Birch", "Laburnum"]
  feathered | ["Fern", "Bracken", "Feather"]
  tiered    | ["Cedar", "Larch", "Alder"]
  curling   | ["Vine", "Briar", "Fiddlehead"]
}

const moods: List<Text> = [
  "Silver", "Midnight", "Drowned", "Patient", "Winter", "Unplanted", "Pale",
]

// Returns the text of the rules, as a person would write them.
pub fn rules(seed: Int) -> Text uses nothing {
  var dice = Dice { rng: random.stream(seed, 1) }
  habit = Habit.all[dice.roll(0, Habit.all.size - 1)]
  title = "The {dice.pick(moods)} {dice.pick(habit.names)}"
  body = match habit {
    :spreading => dice.spreading()
    :weeping => dice.weeping()
    :feathered => dice.feathered()
    :tiered => dice.tiered()
    :curling => dice.curling()
  }

  "# Written by seed {seed}.\ntitle {title}\n{body}\n"
}

type Dice { rng: random.Rng }

fn Dice.roll(edit self, low: Int, high: Int) -> Int { @rng.between(low, high) }

fn Dice.pick(edit self, words: [Text]) -> Text { words[@rng.below(words.size)] }

fn Dice.side(edit self) -> Text {
  if @rng.chance(0.5) { "left" } else { "right" }
}

fn Dice.spreading(edit self) -> Text {
  fork = @roll(18, 32)
  """
    spin {@side()} {@roll(1, 5)}
    wobble {@roll(5, 11)}

    leap  -> limb {@roll(60, 74)}% left {fork} spin right {@roll(2, 9)}, limb {@roll(62, 78)}% {@side()} {@roll(0, 6)}, limb {@roll(60, 74)}% right {fork} spin left {@roll(2, 9)} mirror
    limb  -> bough {@roll(76, 88)}% left {@roll(8, 20)}, bough {@roll(72, 84)}% right {@roll(12, 24)} mirror, twig {@roll(34, 50)}% left {@roll(40, 65)}
    bough -> bough {@roll(72, 82)}% left {@roll(8, 18)} spin left {@roll(1, 8)} mirror, bough {@roll(56, 70)}% right {@roll(20, 40)}, twig {@roll(30, 44)}% left {@roll(40, 65)}
    twig  -> twig {@roll(68, 78)}% left {@roll(16, 32)}, twig {@roll(60, 72)}% right {@roll(20, 36)}
    """
}

fn Dice.weeping(edit self) -> Text {
  fork = @roll(16, 32)
  """
    spin {@side()} {@roll(1, 5)}
    wobble {@roll(4, 7)}

    leap   -> limb {@roll(54, 68)}% left {fork} spin left {@roll(0, 6)}, crown {@roll(64, 84)}% {@side()} {@roll(0, 6)}, limb {@roll(54, 68)}% right {fork} spin right {@roll(0, 6)} mirror
    crown  -> limb {@roll(60, 72)}% left {@roll(10, 20)}, limb {@roll(60, 72)}% right {@roll(10, 20)} mirror
    limb   -> bough {@roll(68, 80)}% left {@roll(16, 28)} spin left {@roll(4, 10)}, bough {@roll(80, 92)}% right {@roll(2, 10)} spin left {@roll(2, 6)}
    bough  -> arch {@roll(54, 68)}% left {@roll(16, 28)}, arch {@roll(68, 80)}% right {@roll(0, 8)}, arch {@roll(50, 62)}% right {@roll(24, 40)} mirror
    arch   -> arch {@roll(66, 78)}% spin left {@roll(22, 36)}, strand {@roll(42, 58)}% left {@roll(14, 28)} spin left 0 drift {@roll(60, 85)}%
    strand -> strand {@roll(92, 97)}% drift {@roll(50, 80)}% mirror, leaf {@roll(24, 40)}% left {@roll(22, 40)}
    leaf   -> sinks
    """
}

fn Dice.feathered(edit self) -> Text {
  frond = "frond {@roll(52, 66)}%"
  angle = @roll(52, 82)
  curl = @roll(1, 6)
  leaf = "leaf {@roll(38, 52)}%"
  """
    spin {@side()} {@roll(1, 4)}
    wobble {@roll(1, 2)}

    leap  -> stem {@roll(58, 75)}%
    stem  -> stem {@roll(86, 90)}%, {frond} left {angle} spin right {curl}, {frond} right {angle} spin left {curl}
    frond -> frond {@roll(80, 87)}%, {leaf} left {@roll(45, 70)} spin right 8, {leaf} right {@roll(45, 70)} spin left 8
    leaf  -> leaf {@roll(55, 70)}%
    """
}

fn Dice.tiered(edit self) -> Text {
  angle = @roll(58, 98)
  lift = @roll(3, 10)
  """
    spin {@side()} {@roll(0, 2)}
    wobble {@roll(3, 6)}

    leap  -> trunk {@roll(55, 64)}%, bough {@roll(44, 52)}% left {angle} spin right {lift}, bough {@roll(44, 52)}% right {angle} spin left {lift} mirror
    trunk -> trunk {@roll(80, 86)}%, bough {@roll(62, 76)}% left {angle} spin right {lift}, bough {@roll(62, 76)}% right {angle} spin left {lift} mirror
    bough -> bough {@roll(74, 82)}%, spray {@roll(40, 54)}% right {@roll(24, 42)}, spray {@roll(36, 50)}% left {@roll(24, 48)}
    spray -> spray {@roll(62, 72)}% left {@roll(12, 24)}, spray {@roll(56, 68)}% right {@roll(16, 30)}
    """
}

fn Dice.curling(edit self) -> Text {
  curl = @roll(16, 28)
  """
    spin {@side()} {@roll(2, 9)}
    wobble {@roll(1, 4)}

    leap    -> runner {@roll(58, 70)}% left {@roll(14, 30)} spin right {@roll(3, 9)}, runner {@roll(58, 70)}% right {@roll(14, 30)} spin left {@roll(3, 9)} mirror
    runner  -> runner {@roll(76, 84)}% mirror, tendril {@roll(58, 72)}% left {@roll(18, 36)} spin left {curl}
    tendril -> tendril {@roll(82, 88)}%, tendril {@roll(42, 54)}% right {@roll(18, 36)} spin right {curl + 6} mirror
    """
}
