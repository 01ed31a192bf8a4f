import ./word_forms { conjugations }

test "verbs take the right endings" {
  for line in conjugations.lines() {
    verb = Verb { plain: line.cut(',').0 }
    forms = verb.guess_forms()
    expect "{forms.plain},{forms.present},{forms.past},{forms.participle}" == line
    expect not verb.seems_inflected()
  }
}

fn forms_of(plain: Str) -> List<Text> {
  verb = Verb { plain }
  [verb.present(), verb.past(), verb.participle()]
}

test "a verb keeps its endings when something is put in front of it" {
  front =
    each("un re over out under mis for fore in off back house joy spoon hand type".words().list())
  irregular = irregular_pasts.words().map(pair => pair.cut(':').0)
  for root in irregular + "stab rob bag jig log plug dip map grip ship".words().list() {
    if "{front}{root}" is "relay" | "forbid" { continue }  // These give "relayed" and "forbade".
    expect forms_of("{front}{root}") == forms_of(root).map(form => "{front}{form}")
  }
}

const single_verbs: List<Text> =
  conjugations.lines().map(line => Text(line.cut(',').0)).filter(verb => not verb.has(' '))

test "every verb of a list takes the ending" {
  for at, first in single_verbs {
    second = single_verbs[(at + 1) % single_verbs.size]
    for form in 0..3 {
      (one, other) = (forms_of(first)[form], forms_of(second)[form])
      expect forms_of("{first} and {second}")[form] == "{one} and {other}"
      expect forms_of("{first}, {second} or {first}")[form] == "{one}, {other} or {one}"
    }
  }
}

test "a verb takes the ending, and what it's done to doesn't" {
  verb = each("do make take throw spill eat play drink break catch go".words().list())
  for object in "paint dance jump roll toe chop stick cake".words() {
    if verb == "break" and object == "dance" { continue }  // We break danced.
    expect forms_of("{verb} {object}") == forms_of(verb).map(form => "{form} {object}")
  }
}

test "a verb has the same endings with a space in it as with a hyphen" {
  compounds = """
    karate-chop,sword-fight,back-flip,rugby-tackle,tip-toe,day-dream,sun-bathe,head-butt,fist-bump
    belly-laugh,pole-vault,cart-wheel,lip-sync,baby-sit,zig-zag,drop-kick,wolf-whistle,spoon-feed
    blow-dry,window-shop,bird-watch,tap-dance,hula-hoop,sky-dive,finger-paint,arm-wrestle
    """

  for verb in compounds.split_in(ascii_set(",\n")) {
    expect forms_of(verb.replace("-", " ")) == forms_of(verb).map(form => form.replace("-", " "))
  }
}

test "an ending that's already there is noticed" {
  expect Verb { plain: each("running", "ran", "runs", "jumped", "threw up") }.seems_inflected()
  expect not Verb {
    plain: each("bring", "need", "shred", "kiss", "focus", "saw"),
  }.seems_inflected()
}

test "every ending that the game can add, it can notice" {
  irregular = irregular_pasts.words().map(pair => Text(pair.cut(':').0))
  for root in single_verbs + irregular + ["miss", "rest", "browse", "pee", "agree"] {
    for front in ["", "over", "re"] {
      for form in forms_of("{front}{root}") {
        // "Outbid", "lay" and "saw" are plain verbs as well.
        bare = form.trim_prefix(front)
        if bare == root or form is "relent" | "resent" { continue }
        if irregular.has(bare) or is_among(bare, "saw found ground wound bore bound") { continue }
        expect (form, Verb { plain: form }.seems_inflected()) == (form, true)
      }
    }
  }
}

test "any text can be conjugated" (verb: Verb) {
  expect [verb.present(), verb.past(), verb.participle()].all(form => not form.is_empty())
  _ = verb.seems_inflected()
}
