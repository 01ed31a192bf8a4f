// Packing lists for tests.
import arrays
import ./adjectives { Adjective }
import ./blanks { Words }
import ./events { item_count }
import ./facts { Facts }
import ./things { Thing }
import ./verbs { Verb }

pub fn familiar_things(words: [Str; item_count]) -> [Thing; item_count] {
  arrays.map(words, word => things.look_up(word, [])?.as_given else panic("the word is familiar"))
}

pub fn facts_of(words: [Str; item_count]) -> [Facts; item_count] {
  arrays.map(familiar_things(words), thing => thing.facts)
}

pub fn words_with(things: [Thing; item_count]) -> Words {
  Words {
    things,
    verbs: arrays.map(["swim", "yodel", "cry"], plain => Verb { plain }),
    adjectives: arrays.map(["big", "honest", "smelly"], plain => Adjective { plain }),
  }
}
