fn first_mention(word: Str, taught: [Thing] = []) -> Text? {
  look_up(word, taught).map(found => found.as_given.noun.indefinite())
}

test "a familiar thing is found in any case, and by its plural" {
  expect first_mention("TROMBONE") == "a trombone"
  expect first_mention("geese") == "some geese"
  expect first_mention("sheep") == "a sheep"
  expect first_mention("grandma") == "Grandma"
  expect first_mention("zorp") is none
  expect look_up("geese", [])?.entry.noun.word == "goose"
}

test "what a family taught comes first" {
  taught = [Thing { noun: nouns.countable("trombone"), facts: Facts { floats: :yes } }]
  expect look_up("trombones", taught)?.as_given.facts.floats == :yes
  expect look_up("trombones", [])?.as_given.facts.floats == :no
}

test "a familiar thing's plural is spelled as the family put it right" {
  taught = [Thing { noun: nouns.countable("Frisbee"), facts: Facts {} }]
  expect first_mention("frisbees", taught) == "some Frisbees"
}

test "a thing that's given another's plural afresh didn't have it first" {
  var taught = List<Thing>()
  for (word, plural) in [("axis", "axises"), ("axe", "axes"), ("axis", "axes"), ("axe", "axes")] {
    taught = after_lesson(taught, Thing {
      noun: Noun { word, form: :countable(:an, plural) },
      facts: Facts {},
    })

    expect look_up("axes", taught)?.entry.noun.word
      == if taught.size == 1 { none } else { some("axe") }
  }
}

test "a word of its own comes before a plural" {
  taught = [Thing { noun: nouns.countable("glass"), facts: Facts {} }]
  expect look_up("glasses", taught)?.entry.noun.word == "glasses"
}

fn facts_given(guess: Noun, taught: [Thing]) -> Facts? {
  facts_of(Mention { typed: guess.word, guess }, taught)
}

test "a thing's facts are known from the list, from a lesson or from a lesson about its plural" {
  maracas = Thing { noun: Noun { word: "maracas", form: :several }, facts: Facts { loud: :yes } }
  trombone = Thing { noun: nouns.countable("trombone"), facts: Facts { floats: :yes } }
  expect facts_given(trombone.noun, [maracas]) == facts.parse("long loud shiny hollow? breakable")
  expect facts_given(trombone.noun, [maracas, trombone]) == trombone.facts
  expect facts_given(each(maracas.noun, nouns.countable("maraca")), [maracas]) == maracas.facts
  expect facts_given(nouns.countable("flumph"), [maracas, trombone]) is none

  jaws = Thing { noun: Noun { word: "Jaws", form: :name }, facts: Facts {} }
  expect facts_given(nouns.countable("jaw"), [jaws]) is none
}

test "nothing is listed twice" {
  expect Set.of(familiar.map(thing => thing.key())).size == familiar.size
}

test "the list's articles, which were written by hand, agree with the rules" {
  for thing in familiar {
    if thing.noun.form is :countable(_, _) { expect thing.noun == nouns.countable(thing.noun.word) }
  }
}

test "a dog isn't too light to hold down a tent, and a spoon isn't known to hold no water" {
  expect look_up("dog", [])?.entry.facts.heavy == :yes
  expect look_up(each("cat", "goose", "surfboard"), [])?.entry.facts.heavy != :no
  expect look_up("spoon", [])?.entry.facts.hollow != :no
}

// No test can know the real world, but this finds a weight that was left off a line.
test "nothing that may be ridden on, and no long animal, is said to be lighter than a brick" {
  light = familiar.filter(thing => {
    is_large = thing.facts.big != :no or (thing.facts.creature == :yes and thing.facts.long != :no)
    is_large and thing.facts.heavy == :no
  })

  expect light.map(thing => thing.noun.word) == []
}
