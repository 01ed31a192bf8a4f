import ./word_forms { conjugations }

test "verbs take the right endings" {
  for line in conjugations.lines() {
    verb = Verb { plain: line.cut(',').0 }
    expect "{verb.plain},{verb.present()},{verb.past()},{verb.participle()}" == line
    expect not verb.seems_inflected()
  }
}

test "an ending that's already there is noticed" {
  expect Verb { plain: each("running", "ran", "runs", "jumped", "threw up") }.seems_inflected()
  expect not Verb {
    plain: each("bring", "need", "shred", "kiss", "focus", "saw"),
  }.seems_inflected()
}

test "any text can be conjugated" (verb: Verb) {
  expect [verb.present(), verb.past(), verb.participle()].all(form => not form.is_empty())
  _ = verb.seems_inflected()
}
