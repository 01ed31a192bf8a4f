// The grammar of a noun as the family types it, with whatever they put before it.
import unicode
import ./nouns { Noun }
import ./spelling { ends_with_any, is_among, is_capitalized, tidy }
import ./things { Mention }

// Takes off any article, owner or count, since the story can't say "some two dogs", and guesses
// what kind of noun is left.
pub fn noun(tidied: Str) -> Noun {
  (determiner, with_count) = cut_determiner(tidied)
  uncounted = if determiner is "a" | "an" {
    without_plain_count(with_count)
  } else {
    without_count(with_count)
  }

  as_typed = tidy(uncounted) else Text(tidied)

  // A short word in capitals may be initials, but a long one is only shouting.
  word = if as_typed.size > 4 and as_typed == unicode.upper(as_typed) {
    unicode.lower(as_typed)
  } else {
    as_typed
  }

  (head, _) = word.cut_text(" of ")
  if uncounted != with_count { return Noun { word, form: :several } }
  if determiner is "a" | "an" | "one" | "1" { return nouns.countable(word) }
  if is_capitalized(word) and determiner == "the" { return Noun { word, form: :only_one } }
  if is_capitalized(word) and determiner == "" { return Noun { word, form: :name } }
  if head.ends_with("s") and not ends_with_any(head, "ss us is") {
    return Noun { word, form: :several }
  }

  is_stuff = determiner == "some" or is_among(spelling.split_last_word(head).1, usually_stuff)
  if is_stuff { Noun { word, form: :stuff } } else { nouns.countable(word) }
}

pub fn mention(tidied: Str) -> Mention { Mention { typed: tidied, guess: noun(tidied) } }

// Returns the word that stands in an article's place, in lower case, and what follows it.
fn cut_determiner(phrase: Str) -> (Text, Str) {
  (as_typed, some(rest)) = phrase.cut(' ') else return ("", phrase)
  first = as_typed.lower_ascii()
  is_determiner = match first {
    "a" | "an" | "the" | "some" | "my" | "our" | "your" => true
    "his" | "her" | "their" | "this" | "that" | "these" | "those" => not seems_a_name(phrase)

    // It's part of the noun in "one man band".
    "one" | "1" => is_familiar(rest) or not (rest.has(' ') or seems_a_name(phrase))
    else => false
  }

  if is_determiner { (first, rest) } else { ("", phrase) }
}

// "A" goes with a singular, so a number after it is part of the noun, as in "a three eyed fish".
// But there's no mistaking the count in "a dozen zorps" or "a 100 sausages".
fn without_plain_count(phrase: Str) -> Str {
  first = phrase.cut(' ').0.lower_ascii()
  rest = without_count(phrase)
  is_plain = first == "few"
    or is_among(first, round_counts)
    or (tidy(rest) is some(word) and things.is_familiar_plural(word))
  if is_plain { rest } else { phrase }
}

// A number before a singular, as in "two piece dress", is part of the noun.
fn without_count(phrase: Str) -> Str {
  if not nouns.may_be_plural(phrase) or seems_a_name(phrase) { return phrase }
  var rest = phrase
  while rest.cut(' ') is (first, some(after)) {
    word = first.lower_ascii()
    goes_on = rest.size < phrase.size and word is "and" | "one"
    starts_round = word == "one" and is_among(after.cut(' ').0.lower_ascii(), round_counts)
    if not (is_count(word) or goes_on or starts_round) { break }
    rest = after
  }

  rest
}

fn is_count(word: Str) -> Bool {
  is_in_digits(word)
    or is_among(word, counts)
    or (word.cut('-') is (tens, some(units))
      and is_among(tens, counts)
      and (units == "one" or is_among(units, counts)))
}

// As "1000" and "1,000" are.
fn is_in_digits(word: Str) -> Bool {
  groups = word.split(',').list()
  groups.all(group => not group.is_empty() and group.bytes.all(byte => byte.is_digit()))
    and (groups.size == 1 or (groups[0].size <= 3 and groups[1..].all(group => group.size == 3)))
}

const counts = """
  two three four five six seven eight nine ten eleven twelve thirteen fourteen fifteen sixteen
  seventeen eighteen nineteen twenty thirty forty fifty sixty seventy eighty ninety hundred
  thousand million billion dozen few several many
  """

const round_counts = "hundred thousand million billion dozen"

// As "Her Majesty" and "Three Musketeers" do.
fn seems_a_name(phrase: Str) -> Bool {
  (first, some(rest)) = phrase.cut(' ') else return false
  is_capitalized(first) and is_capitalized(rest) and not is_familiar(rest)
}

fn is_familiar(word: Str) -> Bool { things.look_up(word, []) is not none }

const usually_stuff = """
  water milk juice tea coffee lemonade sauce cream gravy mustard sugar salt flour oil soap shampoo
  paper paint glitter dust snow ice grass seaweed wool wood gold money homework furniture luggage
  underwear cheese bread soup rice pasta meat tape
  """
