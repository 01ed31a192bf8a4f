// Packing lists for tests.
import random
import ./adjectives { Adjective }
import ./blanks { Words }
import ./events { item_count, one_per_item }
import ./facts { Facts, Property }
import ./things { Thing }
import ./verbs { Verb }

pub fn familiar_things(words: [Str; item_count]) -> [Thing; item_count] {
  one_per_item(item => things.look_up(words[item], [])?.as_given else panic("the word is familiar"))
}

pub fn facts_of(words: [Str; item_count]) -> [Facts; item_count] {
  packed = familiar_things(words)
  one_per_item(item => packed[item].facts)
}

// Makes up six things, which range from useless to good for most jobs as the seed varies. A quick
// run generates few inputs, so tests also go through a fixed number of these to reach rare events.
pub fn made_up_facts(seed: Int) -> [Facts; item_count] {
  var rng = random.stream(seed, 2)
  odds_of_yes = [0.1, 0.2, 0.35, 0.6][seed % 4]
  var things = [Facts {}; item_count]
  for edit thing in things {
    for property in Property.all {
      is_true = rng.chance(if property == :creature { 0.15 } else { odds_of_yes })
      thing.set(property, if rng.chance(0.1) { :unsure } else if is_true { :yes } else { :no })
    }
  }

  things
}

pub fn words_with(things: [Thing; item_count]) -> Words {
  Words {
    things,
    verbs: [
      Verb { plain: "swim" }.guess_forms(),
      Verb { plain: "yodel" }.guess_forms(),
      Verb { plain: "cry" }.guess_forms(),
    ],
    adjectives: [
      Adjective { plain: "big" }.guess_forms(),
      Adjective { plain: "honest" }.guess_forms(),
      Adjective { plain: "smelly" }.guess_forms(),
    ],
  }
}
