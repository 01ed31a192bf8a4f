// Works out what goes in the script's blanks, from the words that the family gave.
import random
import ./adjectives { AdjectiveForms }
import ./events { item_count }
import ./nouns { Noun }
import ./script { Blanks }
import ./things { Thing, key_of }
import ./verbs { VerbForms }

pub data Words {
  things: [Thing; item_count],
  verbs: [VerbForms; 3],
  adjectives: [AdjectiveForms; 3],
}

// There are enough of these to be left with a family, whichever of them were packed.
const adults = ["Dad", "Mum", "Grandpa", "Gran", "Uncle Ron", "Aunt Viv", "Uncle Otto", "Aunt Bea"]
const children = ["Tilly", "Pip", "Alfie", "Mo", "Nell", "Barnaby", "Dot"]

// The blanks that stay the same all through a story.
pub fn for_story(words: Words, edit rng: random.Rng) -> Blanks {
  var couple = copy not_packed(adults, words)[..2]
  rng.shuffle(edit couple)
  child = rng.choice(not_packed(children, words)) else panic("there are more children than things")
  var blanks: Blanks =
    Map.of_pairs([("leader", couple[0]), ("partner", couple[1]), ("child", child)])
  for at, verb in words.verbs {
    blanks["verb{at + 1}"] = verb.plain
    blanks["verb{at + 1}-s"] = verb.present
    blanks["verb{at + 1}-ed"] = verb.past
    blanks["verb{at + 1}-ing"] = verb.participle
  }

  for at, adjective in words.adjectives {
    blanks["adj{at + 1}"] = adjective.plain
    blanks["a-adj{at + 1}"] = adjective.with_article()
    blanks["adj{at + 1}-er"] = adjective.comparative
    blanks["adj{at + 1}-est"] = adjective.superlative
  }

  blanks["everything"] = in_a_list(words.things.map(thing => thing.noun.indefinite()))
  blanks
}

fn not_packed(names: [Str], words: Words) -> List<Text> {
  names.filter_map(name => {
    if words.things.any(thing => thing.key() == key_of(name)) { none } else { some(Text(name)) }
  })
}

// Adds the blanks for the thing that a passage is about.
pub fn add_thing(edit blanks: Blanks, thing: Thing) {
  the = story_name(thing.noun)
  is_plural = thing.noun.form is :several

  // Nobody said whether a teacher is a he or a she, and "it" would be rude.
  has_no_pronoun = not is_plural and (thing.facts.has(:creature) or thing.noun.form is :name)
  blanks["the"] = the
  blanks["it"] = if has_no_pronoun { the } else if is_plural { "they" } else { "it" }
  blanks["them"] = if has_no_pronoun { the } else if is_plural { "them" } else { "it" }
  blanks["was"] = if is_plural { "were" } else { "was" }
  blanks["is"] = if is_plural { "are" } else { "is" }
}

// What the story and its menus call a packed thing, once they have mentioned it. That's "the spare
// tent" for a tent, so that it isn't mistaken for the script's own.
pub fn story_name(noun: Noun) -> Text {
  is_spare = noun.form is not :name and script.has_its_own(key_of(noun.word))
  if is_spare { "the spare {noun.word}" } else { noun.definite() }
}

// Whether the story would use the same words for both, as for a tent and a spare tent.
pub fn are_called_alike(one: Noun, other: Noun) -> Bool {
  keys = [one.indefinite(), story_name(one)].map(words => key_of(words))
  [other.indefinite(), story_name(other)].any(words => keys.has(key_of(words)))
}

pub fn in_a_list(phrases: [Text]) -> Text {
  match phrases {
    [] => "nothing"
    [only] => only
    [.., last] => "{phrases[..phrases.size - 1].join(", ")} and {last}"
  }
}
