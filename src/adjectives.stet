// The endings of adjectives.
import ./articles { Article, article_for }
import ./spelling {
  before_changing_y, double_last_letter, ends_in_short_syllable, ends_with_any, is_among,
  paired_with, split_last_word, syllable_count,
}

pub data Adjective { plain: Text }

// An adjective as the story uses it, whether its forms were guessed or the family gave them.
pub data AdjectiveForms { article: Article, plain: Text, comparative: Text, superlative: Text }

pub fn AdjectiveForms.with_article(self) -> Text { "{@article.name} {@plain}" }

pub fn Adjective.guess_forms(self) -> AdjectiveForms {
  AdjectiveForms {
    article: article_for(@plain),
    plain: @plain,
    comparative: @comparative(),
    superlative: @superlative(),
  }
}

fn Adjective.comparative(self) -> Text {
  if paired_with(@plain, irregular_comparatives) is some(form) { return form }
  if stem_before_ending(@plain) is some(stem) { "{stem}er" } else { "more {@plain}" }
}

fn Adjective.superlative(self) -> Text {
  if paired_with(@plain, irregular_superlatives) is some(form) { return form }
  if stem_before_ending(@plain) is some(stem) { "{stem}est" } else { "most {@plain}" }
}

// Whether it can't take an ending, because it has one or is like "very big". Spelling can't tell
// "bigger" from "bitter", so a word is doubted unless it's listed. That only costs a second try.
pub fn Adjective.seems_inflected(self) -> Bool {
  if @plain.cut(' ') is (first, some(_)) and is_among(first, leading_words) { return true }
  (_, last) = split_last_word(@plain)
  is_among(last, "worse worst less least")
    or (ends_with_any(last, "er est") and not is_among(last, only_look_inflected))
}

const leading_words = "more most less least very really so too quite rather a an the"

const only_look_inflected = """
  bitter clever tender proper improper super duper slender eager sinister sober dapper chipper sheer
  queer inner outer upper former other silver ginger amber copper lavender rubber leather paper
  summer winter hyper uber utter honest dishonest modest earnest west
  """

const irregular_comparatives = "good:better bad:worse well:better far:further shy:shyer sly:slyer"
const irregular_superlatives = "good:best bad:worst well:best far:furthest shy:shyest sly:slyest"

// Spelling doesn't show that "deft" takes an ending and "left" doesn't.
const take_endings = """
  apt bald bare big black bland blank bleak blind blond blonde blue blunt bold brash brave brief
  bright brisk broad brown calm cheap clean clear close coarse cold cool coy crisp cross crude cute
  daft damp dank dark deaf dear deep deft dense dim dire drab dull dumb faint fair fast fat few
  fierce fine firm fit flat fond foul frail frank free fresh full gaunt gay glad glum grand grave
  gray great green grey grim gross gruff hard harsh high hip hoarse hot huge keen kind lame large
  late lean light limp long loose loud low lush mad mean meek mild moist near neat new nice numb odd
  old pale pink plain plump poor posh prim proud pure quaint quick rare raw red rich ripe rough
  round rude sad safe sane sharp short shrewd shrill sick slack sleek slick slight slim slow small
  smart smooth smug snug soft sore sour sparse square stale stark steep stern stiff still stout
  straight strange strict strong sure sweet swift tall tame tan tart tense thick thin tight tough
  trim true vague vain vast vile warm weak wee weird wet white wide wild wise young little simple
  gentle noble humble feeble quiet narrow shallow clever
  """

// These end in y, but take "more" and "most".
const never_take_endings = """
  navy ruby baby army party cherry candy daily weekly monthly yearly hourly only many any every key
  """

// Returns none if the adjective takes "more" and "most", which are never wrong with a rare word.
fn stem_before_ending(word: Str) -> Text? {
  if is_among(word, take_endings) {
    is_short = syllable_count(word) == 1 and ends_in_short_syllable(word)
    return if is_short { double_last_letter(word) } else { word.trim_suffix("e") }
  }

  if not word.bytes.all(letter => letter is 'a'..='z') or is_among(word, never_take_endings) {
    return none
  }

  syllables = syllable_count(word)
  if syllables <= 2 or (syllables == 3 and word.starts_with("un")) {
    if before_changing_y(word) is some(stem) { return "{stem}i" }
  }

  if syllables <= 2 and word.strip_suffix("ey") is some(stem) { "{stem}i" } else { none }
}
