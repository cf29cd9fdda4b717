// The grammars that come with the program.

pub type Starter = willow | elm | fern

const willow: Str = embed "../starters/willow.rules"
const elm: Str = embed "../starters/elm.rules"
const fern: Str = embed "../starters/fern.rules"

pub table rules(starter: Starter) -> Str {
  :willow => willow
  :elm    => elm
  :fern   => fern
}
