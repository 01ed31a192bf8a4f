// The five ways that a noun might be used, for the family to pick from.
import ./nouns { Noun }
import ./spelling { capitalize, is_capitalized }
import ./things { Mention, Thing, key_of }

// They're in the order that they're shown. Enter takes the one that's marked.
pub data Wordings { offered: [Noun; 5], marked: Noun }

// For a word that the game doesn't know.
pub fn for_new(guess: Noun) -> Wordings {
  Wordings { offered: five_ways(guess, as_name(guess.word)), marked: guess }
}

// For a word that the game may know. The name is the word that was typed, so "Socks" offers that
// beside the wordings of a sock.
pub fn afresh(given: Mention, taught: [Thing]) -> Wordings {
  word = given.guess.word
  usual = things.look_up(word, taught)?.entry.noun else given.guess
  meant = things.meaning_of(given, taught)?.entry.noun else given.guess

  // A name such as "McDonald" keeps its capitals if it's typed without them.
  keeps_spelling = key_of(meant.word) == key_of(word) and not is_capitalized(word)
  name = as_name(if keeps_spelling { meant.word } else { word })
  Wordings {
    offered: five_ways(usual, name),
    marked: if meant.form is :name { name } else { usual },
  }
}

fn five_ways(noun: Noun, name: Noun) -> [Noun; 5] {
  word = noun.word
  [
    if noun.form is :countable(_, _) { noun } else { nouns.countable(word) },
    Noun { word, form: :stuff },
    Noun { word, form: :several },
    name,
    Noun { word, form: :only_one },
  ]
}

fn as_name(word: Str) -> Noun { Noun { word: capitalize(word), form: :name } }
