// The grammar of a noun as the family types it, with whatever they put before it.
import unicode
import ./counts
import ./nouns { Noun }
import ./spelling { ends_with_any, is_among, is_capitalized, tidy }
import ./things { Mention }

// Takes off any article, owner or count, since the story can't say "some two dogs", and guesses
// what kind of noun is left.
pub fn noun(tidied: Str) -> Noun {
  (determiner, with_count) = cut_determiner(tidied)
  uncounted = without_count(with_count, after: determiner)
  as_typed = tidy(uncounted) else Text(tidied)

  // A short word in capitals may be initials, but a long one is only shouting.
  word = if as_typed.size > 4 and as_typed == unicode.upper(as_typed) {
    unicode.lower(as_typed)
  } else {
    as_typed
  }

  (head, _) = word.cut_text(" of ")
  if uncounted != with_count { return Noun { word, form: :several } }
  if determiner == :singular { return nouns.countable(word) }
  if is_capitalized(word) and determiner == :definite { return Noun { word, form: :only_one } }
  if is_capitalized(word) and determiner == :absent { return Noun { word, form: :name } }
  if head.ends_with("s") and not ends_with_any(head, "ss us is") {
    return Noun { word, form: :several }
  }

  is_stuff = determiner == :amount or is_among(spelling.split_last_word(head).1, usually_stuff)
  if is_stuff { Noun { word, form: :stuff } } else { nouns.countable(word) }
}

pub fn mention(tidied: Str) -> Mention { Mention { typed: tidied, guess: noun(tidied) } }

// What the word in an article's place says of its noun.
type Determiner =
  | absent
  | singular  // a, an or one
  | definite  // the
  | amount    // some
  | other     // my, those and so on

// Returns the determiner, and what follows it.
fn cut_determiner(phrase: Str) -> (Determiner, Str) {
  (first, some(rest)) = phrase.cut(' ') else return (:absent, phrase)
  match first.lower_ascii() {
    "a" | "an" => (:singular, rest)
    "the" => (:definite, rest)
    "some" => (:amount, rest)
    "my" | "our" | "your" => (:other, rest)
    "his" | "her" | "their" | "this" | "that" | "these" | "those" if not seems_a_name(phrase) =>
      (:other, rest)

    // It's part of the noun in "one man band", and of the count in "one hundred eggs".
    "one" | "1" if is_familiar(rest) or not (rest.has(' ') or seems_a_name(phrase)) =>
      (:singular, rest)
    else => (:absent, phrase)
  }
}

fn without_count(phrase: Str, after: Determiner) -> Str {
  if seems_a_name(phrase) { return phrase }
  if after == :singular { counts.strip_after_a_or_an(phrase) } else { counts.strip(phrase) }
}

// As "Her Majesty" and "Three Musketeers" do.
fn seems_a_name(phrase: Str) -> Bool {
  (first, some(rest)) = phrase.cut(' ') else return false
  is_capitalized(first) and is_capitalized(rest) and not is_familiar(rest)
}

fn is_familiar(word: Str) -> Bool { things.look_up(word, []) is not none }

const usually_stuff = """
  water milk juice tea coffee lemonade sauce cream gravy mustard sugar salt flour oil soap shampoo
  paper paint glitter dust snow ice grass seaweed wool wood gold money homework furniture luggage
  underwear cheese bread soup rice pasta meat tape
  """
