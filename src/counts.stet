// Tells a count of several things, as in "a dozen eggs", from a number that's part of a noun, as in
// "two piece dress".
import ./nouns
import ./spelling { is_among, tidy }
import ./things

const number_words = """
  one two three four five six seven eight nine ten eleven twelve thirteen fourteen fifteen sixteen
  seventeen eighteen nineteen twenty thirty forty fifty sixty seventy eighty ninety hundred
  thousand million billion dozen few several many
  """

const round_numbers = "hundred thousand million billion dozen"

// Returns what follows the count, or the whole phrase if it has none. Only a plural has one.
pub fn strip(phrase: Str) -> Str {
  if not starts_with_several(phrase) or not nouns.may_be_plural(phrase) { return phrase }
  var rest = phrase
  while rest.cut(' ') is (first, some(after)) {
    word = first.lower_ascii()
    if not is_number(word) and word != "and" { break }
    rest = after
  }

  rest
}

// "A" goes with a singular, so a number after it is part of the noun, as in "a three eyed fish".
// But there's no mistaking the count in "a dozen zorps" or "a 100 sausages".
pub fn strip_after_a_or_an(phrase: Str) -> Str {
  first = first_word(phrase)
  rest = strip(phrase)
  is_unmistakable = first == "few"
    or is_among(first, round_numbers)
    or (tidy(rest) is some(word) and things.is_familiar_plural(word))
  if is_unmistakable { rest } else { phrase }
}

// As "two eggs" and "one hundred eggs" do, and "one eyed cats" doesn't.
fn starts_with_several(phrase: Str) -> Bool {
  (_, some(rest)) = phrase.cut(' ') else return false
  first = first_word(phrase)
  if first == "one" { is_among(first_word(rest), round_numbers) } else { is_number(first) }
}

fn first_word(phrase: Str) -> Text { phrase.cut(' ').0.lower_ascii() }

// As "six", "forty-one" and "1,000" are, and "one-two" isn't.
fn is_number(word: Str) -> Bool {
  (tens, some(units)) = word.cut('-') else return is_among(word, number_words) or is_in_digits(word)
  tens != "one" and is_among(tens, number_words) and is_among(units, number_words)
}

// Any commas have to be between the thousands.
fn is_in_digits(word: Str) -> Bool {
  groups = word.split(',').list()
  groups.all(group => not group.is_empty() and group.bytes.all(byte => byte.is_digit()))
    and (groups.size == 1 or (groups[0].size <= 3 and groups[1..].all(group => group.size == 3)))
}
