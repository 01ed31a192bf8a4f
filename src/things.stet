// The things that the game knows, from its own list or because a family taught it.
import unicode
import ./facts { Facts }
import ./nouns { Noun }

part things_familiar, things_lessons, things_meanings

pub data Thing { noun: Noun, facts: Facts }

// Two spellings are the same word if they have the same key. A name is saved with a capital, and
// the capital of a Turkish ı is I, so that has to count as an i.
pub fn key_of(word: Str) -> Text {
  key = unicode.name_key(word)

  // This runs for every known thing in every search, so it copies a key only if it has to.
  if key.is_ascii() { key } else { key.replace("ı", "i") }
}

pub fn Thing.key(self) -> Text { key_of(@noun.word) }

// They're different words, and neither is the other's plural. It's what the proofs go by.
pub spec fn are_different(one: Noun, other: Noun) -> Bool {
  key_of(one.word) != key_of(other.word)
    and not (one.form is :countable(_, plural)
      and other.form is :several
      and key_of(plural) == key_of(other.word))
    and not (other.form is :countable(_, plural)
      and one.form is :several
      and key_of(plural) == key_of(one.word))
}

type Kinship =
  | same_thing  // "zorp" and "ZORP", or "zorp" and its plural, which may have been taught first
  | namesakes   // a name and another noun with its spelling, such as "Socks" and "socks"
  | unrelated

fn kinship(one: Noun, other: Noun, taught: [Thing]) -> Kinship {
  claim if are_different(one, other) { result == :unrelated }

  if key_of(one.word) == key_of(other.word) {
    if (one.form is :name) == (other.form is :name) { :same_thing } else { :namesakes }
  } else if is_plural_of(one, other, taught) or is_plural_of(other, one, taught) {
    :same_thing
  } else {
    :unrelated
  }
}

pub fn is_same_thing(one: Noun, other: Noun, taught: [Thing]) -> Bool {
  claim if are_different(one, other) { not result }

  kinship(one, other, taught) == :same_thing
}

// A word on the game's own list, such as "glasses", is a thing in its own right.
fn is_plural(noun: Noun) -> Bool {
  noun.form is :several and entry_for(key_of(noun.word), familiar) is none
}

// A plural that things share is that of only one of them.
fn is_plural_of(several: Noun, one: Noun, taught: [Thing]) -> Bool {
  if several.form is not :several { return false }
  key = key_of(several.word)
  if plural_key(one) != key or not is_plural(several) { return false }
  first = as_plural(key, taught) else return true
  first.entry.key() == key_of(one.word)
}

fn plural_key(noun: Noun) -> Text? {
  if noun.form is :countable(_, plural) { key_of(plural) } else { none }
}
