// Packing lists for tests.
import ./adjectives { Adjective }
import ./blanks { Words }
import ./events { item_count, one_per_item }
import ./facts { Facts }
import ./things { Thing }
import ./verbs { Verb }

pub fn familiar_things(words: [Str; item_count]) -> [Thing; item_count] {
  one_per_item(item => things.look_up(words[item], [])?.as_given else panic("the word is familiar"))
}

pub fn facts_of(words: [Str; item_count]) -> [Facts; item_count] {
  packed = familiar_things(words)
  one_per_item(item => packed[item].facts)
}

pub fn words_with(things: [Thing; item_count]) -> Words {
  Words {
    things,
    verbs: [Verb { plain: "swim" }, Verb { plain: "yodel" }, Verb { plain: "cry" }],
    adjectives: [
      Adjective { plain: "big" },
      Adjective { plain: "honest" },
      Adjective { plain: "smelly" },
    ],
  }
}
