// Chooses between "a" and "an", which goes by a word's first sound and not its first letter.
import unicode
import ./spelling { has_vowel, is_among, is_vowel, starts_with_any }

pub type Article = a | an

const sounds_like_vowel =
  "hour honest honor honour heir xbox xmas xray uber udon umami unid unim unin unir"

const sounds_like_consonant = "eu ewe ewok ouija uni unanim ukr onesie oneself once"

pub fn article_for(phrase: Str) -> Article {
  // Decomposing puts an accent after its letter, so "éclair" starts with an e.
  decomposed = unicode.nfd(phrase)
  (_, from_first_letter) = unicode.split_prefix_where(decomposed, c => not is_in_word(c))
  (word, _) = unicode.split_prefix_where(from_first_letter, is_in_word)
  if starts_with_vowel_sound(word) { :an } else { :a }
}

fn is_in_word(c: Char) -> Bool {
  unicode.is_letter(c) or c.is_digit() or c is '\u{300}'..='\u{36f}'
}

fn starts_with_vowel_sound(as_typed: Str) -> Bool {
  word = as_typed.lower_ascii()
  first = word.bytes.first() else return false
  if first.is_digit() { return is_eight_or_eleven(word) }
  if is_spelled_out(as_typed) { return "aefhilmnorsx".has(first) }
  if starts_with_any(word, sounds_like_vowel) { return true }
  if starts_with_any(word, sounds_like_consonant) or word == "one" { return false }

  // A u is "you" before one consonant and a vowel, as in "utensil", unless it's un- or up-.
  if word.bytes is ['u', second, third, ..] and not is_vowel(second) and is_vowel(third) {
    return second is 'n' | 'p'
  }

  is_vowel(first)
}

// Whether the word is read a letter at a time, as "UFO", "mp3" and the x of "x-ray" are.
fn is_spelled_out(word: Str) -> Bool {
  lower = word.lower_ascii()
  if is_among(lower, "mr mrs ms st") { return false }
  word.size == 1 or not has_vowel(lower) or is_among(lower, "suv usb fbi mri sos")
}

// Whether the number at the start of the word is read as "eight…" or "eleven…".
fn is_eight_or_eleven(word: Str) -> Bool {
  (digits, _) = unicode.split_prefix_where(word, c => c.is_digit())
  digits.starts_with("8") or (starts_with_any(digits, "11 18") and digits.size % 3 == 2)
}
