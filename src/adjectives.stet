// The endings of adjectives.
import ./spelling {
  before_changing_y, double_last_letter, ends_in_short_syllable, ends_with_any, is_among,
  paired_with, split_last_word, syllable_count,
}

pub data Adjective { plain: Text }

pub fn Adjective.comparative(self) -> Text {
  if paired_with(@plain, irregular_comparatives) is some(form) { return form }
  if stem_before_ending(@plain) is some(stem) { "{stem}er" } else { "more {@plain}" }
}

pub fn Adjective.superlative(self) -> Text {
  if paired_with(@plain, irregular_superlatives) is some(form) { return form }
  if stem_before_ending(@plain) is some(stem) { "{stem}est" } else { "most {@plain}" }
}

// Whether it can't take an ending, because it has one or is like "very big". Spelling can't tell
// "bigger" from "bitter", so a word is doubted unless it's listed. That only costs a second try.
pub fn Adjective.seems_inflected(self) -> Bool {
  if @plain.cut(' ') is (first, some(_)) and is_among(first, leading_words) { return true }
  (_, last) = split_last_word(@plain)
  is_among(last, "worse worst less least")
    or (ends_with_any(last, "er est") and not is_among(last, only_look_inflected))
}

const leading_words = "more most less least very really so too quite rather a an the"

const only_look_inflected = """
  bitter clever tender proper improper super duper slender eager sinister sober dapper chipper sheer
  queer inner outer upper former other silver ginger amber copper lavender rubber leather paper
  summer winter hyper uber utter honest dishonest modest earnest west
  """

const irregular_comparatives = "good:better bad:worse well:better far:further shy:shyer sly:slyer"
const irregular_superlatives = "good:best bad:worst well:best far:furthest shy:shyest sly:slyest"

// These are short, but take "more" and "most".
const never_take_endings = """
  fun real right wrong ill dead lost torn worn burnt bent stuck drunk broke chic beige prone main
  royal loyal cruel neon cyan fluid dual stoic prior key male
  """

// These are longer, but take an ending.
const also_take_endings = "little simple gentle noble humble feeble quiet narrow shallow clever"

// Returns none if the adjective takes "more" and "most", which are never wrong with a rare word.
fn stem_before_ending(word: Str) -> Text? {
  if not word.bytes.all(letter => letter is 'a'..='z') or is_among(word, never_take_endings) {
    return none
  }

  syllables = syllable_count(word)
  if syllables <= 2 or (syllables == 3 and word.starts_with("un")) {
    if before_changing_y(word) is some(stem) { return "{stem}i" }
  }

  if syllables <= 2 and word != "grey" and word.strip_suffix("ey") is some(stem) {
    return "{stem}i"
  }

  if is_among(word, also_take_endings) { return word.trim_suffix("e") }
  if syllables != 1 or is_participle(word) or ends_with_any(word, "ous ian ien iant ient") {
    return none
  }

  if ends_in_short_syllable(word) { double_last_letter(word) } else { word.trim_suffix("e") }
}

// "Fried" and "flying" have only one run of vowels.
fn is_participle(word: Str) -> Bool { word != "red" and ends_with_any(word, "ed ing") }
