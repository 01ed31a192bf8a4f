// Facts about English spelling that nouns, verbs and adjectives share. The words that these
// functions take are in lower case, unless a comment says otherwise.
import unicode

// Tidies the spaces and the punctuation around a word, which keeps its capitals. Returns none if
// there's no word there.
pub fn tidy(line: Str) -> Text? {
  word = unicode.words(unicode.trim_where(line, is_wrapping)).join(" ")
  if word.char_list().any(c => c.is_unsafe_to_print()) { return none }
  if word.char_list().any(c => unicode.is_letter(c) or c.is_digit()) { word } else { none }
}

fn is_wrapping(c: Char) -> Bool { c.is_space() or `.,;:!?…"'“”‘’«»`.contains("{c}") }

pub fn is_vowel(letter: u8) -> Bool { letter is 'a' | 'e' | 'i' | 'o' | 'u' }

pub fn has_vowel(word: Str) -> Bool { word.bytes.any(letter => is_vowel(letter) or letter == 'y') }

// In these three, the list is words with spaces between them.
pub fn is_among(word: Str, list: Str) -> Bool { list.words().any(each => each == word) }

pub fn starts_with_any(word: Str, list: Str) -> Bool {
  list.words().any(each => word.starts_with(each))
}

pub fn ends_with_any(word: Str, list: Str) -> Bool {
  list.words().any(each => word.ends_with(each))
}

// Returns "pupp" for "puppy", and none for "toy", whose y stays before an ending.
pub fn before_changing_y(word: Str) -> Str? {
  stem = try word.strip_suffix("y")
  last = try stem.bytes.last()
  if last.is_letter() and not is_vowel(last) { stem } else { none }
}

// Adds the ending of "boxes", "flies" and "jumps".
pub fn add_s(word: Str) -> Text {
  if before_changing_y(word) is some(stem) { return "{stem}ies" }
  if ends_with_any(word, "quiz whiz fez") { return "{word}zes" }
  has_hard_ch = ends_with_any(word, "stomach monarch epoch tech") or word == "loch"
  if ends_with_any(word, "s x z ch sh") and not has_hard_ch { "{word}es" } else { "{word}s" }
}

// Splits "wisdom tooth" into "wisdom " and "tooth", and "sea-lion" into "sea-" and "lion".
pub fn split_last_word(phrase: Str) -> (Str, Str) {
  unicode.split_suffix_where(phrase, letter => letter is not ' ' | '-')
}

pub fn capitalize(text: Str) -> Text {
  (first, size) = text.bytes.decode_char(0) else return ""
  "{unicode.title_char(first)}{text[size..]}"
}

expect capitalize("éclair time") == "Éclair time"

// As "Socks" is, and "socks" and "SOCKS" aren't.
pub fn is_capitalized(word: Str) -> Bool { word != unicode.upper(word) and word[0] is 'A'..='Z' }

expect ["box", "fly", "toy", "quiz", "stomach"].map(word => add_s(word))
  == ["boxes", "flies", "toys", "quizzes", "stomachs"]

// Returns the other half of the word's pair, in a list such as "ox:oxen die:dice".
pub fn paired_with(word: Str, pairs: Str) -> Text? {
  for pair in pairs.words() {
    if pair.cut(':') is (first, some(second)) and first == word { return second }
  }

  none
}

// An estimate, which counts runs of vowels and leaves out a silent e.
pub fn syllable_count(word: Str) -> Int {
  var count = 0, was_vowel = false
  for letter in word.bytes {
    is_sounded = is_vowel(letter) or letter == 'y'
    if is_sounded and not was_vowel { count += 1 }
    was_vowel = is_sounded
  }

  has_silent_e = word.bytes is [.., before, 'e'] and not is_vowel(before) and before != 'y'
  ends_like_little = word.bytes is [.., before, 'l', 'e'] and not is_vowel(before)
  if count > 1 and has_silent_e and not ends_like_little { count - 1 } else { count }
}

// Whether the word ends in one vowel and one consonant that can be doubled, as "hop" does.
pub fn ends_in_short_syllable(word: Str) -> Bool {
  // The u of "squat" is part of a consonant.
  [.., before, vowel, last] = word.replace("qu", "qw").bytes else return false
  not is_vowel(before) and is_vowel(vowel) and "bdfgklmnprstvz".has(last)
}

pub fn double_last_letter(word: Str) -> Text { "{word}{word.last_bytes(1)}" }
