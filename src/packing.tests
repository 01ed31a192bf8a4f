// Packing lists for tests.
import arrays
import ./events { item_count }
import ./facts { Facts }
import ./things { Thing }

pub fn familiar_things(words: [Str; item_count]) -> [Thing; item_count] {
  arrays.map(words, word => things.look_up(word, [])?.as_given else panic("the word is familiar"))
}

pub fn facts_of(words: [Str; item_count]) -> [Facts; item_count] {
  arrays.map(familiar_things(words), thing => thing.facts)
}
