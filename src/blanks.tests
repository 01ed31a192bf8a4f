import ./packing { familiar_things, words_with }
import ./script { Passage }

const packed = ["oboe", "scissors", "teacher", "Dad", "sand", "tent"]

fn filled(text: Str, item: events.Item = 0, seed: Int = 0) -> Text {
  words = words_with(familiar_things(packed))
  var rng = random.new(seed)
  var blanks = for_story(words, edit rng)
  add_thing(edit blanks, words.things[item])
  Passage { text, opens_paragraph: false }.fill(blanks)
}

test "each word is offered with its article and endings" {
  expect filled(`{everything}`) == "an oboe, some scissors, a teacher, Dad, some sand and a tent"
  expect filled(`{verb1-ed}, {verb2-ing}, {verb3-s}`) == "swam, yodelling, cries"
  expect filled(`{adj1-est}, {a-adj2}, {adj3-er}`) == "biggest, an honest, smellier"
}

test "pronouns and verbs agree with the thing" {
  text = `{The} {was} here, and {it} {is} not. We miss {them}.`
  expect filled(text, 0) == "The oboe was here, and it is not. We miss it."
  expect filled(text, 1) == "The scissors were here, and they are not. We miss them."
  expect filled(text, 2) == "The teacher was here, and the teacher is not. We miss the teacher."
}

test "nothing that was packed is mistaken for the scenery or the family" {
  expect filled(`{the}`, 5) == "the spare tent"
  expect story_name(nouns.countable("wave")) == "the spare wave"
  expect filled(`{leader} {partner}`, seed: each(0..10)) is "Mum Grandpa" | "Grandpa Mum"
}
