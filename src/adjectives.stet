// The endings of adjectives.
import ./spelling {
  before_changing_y, double_last_letter, ends_in_short_syllable, ends_with_any, is_among,
  paired_with, syllable_count,
}

pub data Adjective { plain: Text }

pub fn Adjective.comparative(self) -> Text {
  if paired_with(@plain, irregular_comparatives) is some(form) { return form }
  if stem_before_ending(@plain) is some(stem) { "{stem}er" } else { "more {@plain}" }
}

pub fn Adjective.superlative(self) -> Text {
  if paired_with(@plain, irregular_superlatives) is some(form) { return form }
  if stem_before_ending(@plain) is some(stem) { "{stem}est" } else { "most {@plain}" }
}

// Whether it seems to have an ending already, as "bigger" and "smelliest" do. Spelling alone can't
// tell "bigger" from "bitter", so this knows the commonest short adjectives.
pub fn Adjective.seems_inflected(self) -> Bool {
  if ends_with_any(@plain, "ier iest") or is_among(@plain.cut(' ').0, "more most") { return true }
  if @plain.ends_with("est") and not ends_with_any(@plain, "honest modest earnest west") {
    return true
  }

  common_adjectives.words().any(plain => {
    adjective = Adjective { plain }
    @plain == adjective.comparative() or @plain == adjective.superlative()
  })
}

const common_adjectives = """
  good bad big small tall short long fast slow hot cold wet old young loud quiet soft hard fat thin
  large huge nice sad mad strong weak bright dark sweet rude brave high low wide deep cute weird red
  """

const irregular_comparatives = "good:better bad:worse well:better far:further shy:shyer sly:slyer"
const irregular_superlatives = "good:best bad:worst well:best far:furthest shy:shyest sly:slyest"

// These are short, but take "more" and "most".
const never_take_endings = """
  fun real right wrong ill dead lost torn worn burnt bent stuck drunk broke chic beige prone main
  royal loyal cruel neon cyan fluid dual stoic prior key male
  """

// These are longer, but take an ending.
const also_take_endings = "little simple gentle noble humble feeble quiet narrow shallow clever"

// Returns none if the adjective takes "more" and "most", which are never wrong with a rare word.
fn stem_before_ending(word: Str) -> Text? {
  if not word.bytes.all(letter => letter is 'a'..='z') or is_among(word, never_take_endings) {
    return none
  }

  syllables = syllable_count(word)
  if syllables <= 2 or (syllables == 3 and word.starts_with("un")) {
    if before_changing_y(word) is some(stem) { return "{stem}i" }
  }

  if syllables <= 2 and word != "grey" and word.strip_suffix("ey") is some(stem) {
    return "{stem}i"
  }

  if is_among(word, also_take_endings) { return word.trim_suffix("e") }
  if syllables != 1 or is_participle(word) or ends_with_any(word, "ous ian ien iant ient") {
    return none
  }

  if ends_in_short_syllable(word) { double_last_letter(word) } else { word.trim_suffix("e") }
}

// "Fried" and "flying" have only one run of vowels.
fn is_participle(word: Str) -> Bool { word != "red" and ends_with_any(word, "ed ing") }
