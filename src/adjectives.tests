import ./things
import ./word_forms { comparisons, conjugations }

test "adjectives take the right endings" {
  for line in comparisons.lines() {
    adjective = Adjective { plain: line.cut(',').0.trim_prefix("a ").trim_prefix("an ") }
    forms = adjective.guess_forms()
    expect "{forms.with_article()},{forms.comparative},{forms.superlative}" == line
    expect not adjective.seems_inflected()
  }
}

// A family may describe things as "stone" or "burnt". No rule of spelling says that those take
// "more", but it's never wrong for a word that the game doesn't know.
test "a noun or a verb that's used as an adjective gets no made-up ending" {
  nouns = things.familiar.map(thing => thing.noun.word[..])
  verbs = conjugations.split_in(ascii_set(",\n")).list()
  for plain in nouns + verbs {
    if plain.ends_with("y") { continue }  // An unknown word in -y is taken to be like "smelly".
    adjective = Adjective { plain }
    expect adjective.comparative() == "more {plain}" and adjective.superlative() == "most {plain}"
  }
}

test "an ending that's already there is noticed" {
  expect Adjective {
    plain: each("bigger", "best", "smellier", "oddest", "more fun"),
  }.seems_inflected()
}

test "every ending that the game can add, it can notice" {
  listed = comparisons.lines().map(line => line.cut(',').0.trim_prefix("a ").trim_prefix("an "))
  for plain in listed + things.familiar.map(thing => thing.noun.word[..]) {
    adjective = Adjective { plain }
    for form in [adjective.comparative(), adjective.superlative(), "very {plain}", "a {plain}"] {
      expect Adjective { plain: form }.seems_inflected()
    }
  }
}

test "any text can be compared" (adjective: Adjective) {
  expect adjective.comparative() != adjective.superlative()
  _ = adjective.seems_inflected()
}
