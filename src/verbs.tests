import ./word_forms { conjugations }

test "verbs take the right endings" {
  for line in conjugations.lines() {
    verb = Verb { plain: line.cut(',').0 }
    expect "{verb.plain},{verb.present()},{verb.past()},{verb.participle()}" == line
    expect not verb.seems_inflected()
  }
}

fn forms_of(plain: Str) -> List<Text> {
  verb = Verb { plain }
  [verb.present(), verb.past(), verb.participle()]
}

test "a verb keeps its endings when something is put in front of it" {
  front =
    each("un re over out under mis for fore in off back house joy spoon hand type".words().list())
  irregular = irregular_pasts.words().map(pair => pair.cut(':').0)
  for root in irregular + "stab rob bag jig log plug dip map grip ship".words().list() {
    if "{front}{root}" is "relay" | "forbid" { continue }  // These give "relayed" and "forbade".
    expect forms_of("{front}{root}") == forms_of(root).map(form => "{front}{form}")
  }
}

test "an ending that's already there is noticed" {
  expect Verb { plain: each("running", "ran", "runs", "jumped", "threw up") }.seems_inflected()
  expect not Verb {
    plain: each("bring", "need", "shred", "kiss", "focus", "saw"),
  }.seems_inflected()
}

test "any text can be conjugated" (verb: Verb) {
  expect [verb.present(), verb.past(), verb.participle()].all(form => not form.is_empty())
  _ = verb.seems_inflected()
}
