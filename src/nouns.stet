// A noun, and the words that have to agree with it.
import ./articles { Article, article_for }
import ./spelling { add_s, ends_with_any, is_among, paired_with, split_last_word }

pub type Form =
  | countable(article: Article, plural: Text)  // a trombone, two trombones
  | stuff                                      // some sand
  | several                                    // some scissors
  | name                                       // Grandma
  | only_one                                   // the moon

pub data Noun { word: Text, form: Form }

// Makes a noun that can be counted, with the article and plural that the usual rules give it.
pub fn countable(word: Str) -> Noun {
  Noun { word, form: :countable(article_for(word), plural_of(word)) }
}

// The noun as it's first mentioned.
pub fn Noun.indefinite(self) -> Text {
  match @form {
    :countable(article, _) => "{article.name} {@word}"
    :stuff | :several => "some {@word}"
    :name | :only_one => @definite()
  }
}

// The noun with "the", for the questions about it. A story has to call `blanks.story_name` instead.
pub fn Noun.definite(self) -> Text {
  if @form is :name { @word } else { "the {@word}" }
}

// Returns none for a noun that there can't be more of.
pub fn Noun.doubled(self) -> Text? {
  match @form {
    :countable(_, plural) => "two {plural}"
    :stuff => "twice as much {@word}"
    :several => "twice as many {@word}"
    :name | :only_one => none
  }
}

// These change only as whole words, so that "box" doesn't follow "ox".
const irregular_words = """
  ox:oxen louse:lice die:dice person:people cactus:cacti fungus:fungi nucleus:nuclei radius:radii
  larva:larvae vertebra:vertebrae bacterium:bacteria phenomenon:phenomena criterion:criteria
  oasis:oases crisis:crises axis:axes thesis:theses matrix:matrices elf:elves gateau:gateaux
  mongoose:mongooses hero:heroes echo:echoes
  """

// These also change at the end of a longer word, such as "penknife".
const irregular_endings = """
  child:children foot:feet tooth:teeth goose:geese mouse:mice man:men knife:knives wife:wives
  life:lives leaf:leaves loaf:loaves thief:thieves shelf:shelves self:selves wolf:wolves
  half:halves calf:calves scarf:scarves dwarf:dwarves wharf:wharves hoof:hooves
  """

const unchanged_endings =
  "sheep deer fish moose bison salmon trout squid aircraft spacecraft hovercraft"

const unchanged_words = "cod haddock plaice swine series species dice samurai"
const not_men = "human superhuman german roman shaman talisman ottoman caiman walkman doberman"

const takes_oes =
  "potato tomato volcano torpedo mosquito domino mango tornado buffalo superhero cargo"

pub fn plural_of(phrase: Str) -> Text {
  // In "bag of crisps" and "mother-in-law", it's the first part that there are more of.
  for joint in [" of ", "-in-law", " in a ", " on a ", " with "] {
    if phrase.cut_text(joint) is (head, some(tail)) {
      return "{plural_of_last_word(head)}{joint}{tail}"
    }
  }

  plural_of_last_word(phrase)
}

fn plural_of_last_word(phrase: Str) -> Text {
  (front, last) = split_last_word(phrase)
  lower = last.lower_ascii()
  plural = plural_of_word(lower)

  // The letters that the plural shares with the singular keep their capitals.
  var shared = 0
  while shared < min(lower.size, plural.size) and lower[shared] == plural[shared] { shared += 1 }
  "{front}{last[..shared]}{plural[shared..]}"
}

fn plural_of_word(word: Str) -> Text {
  if is_among(word, unchanged_words) or ends_with_any(word, unchanged_endings) { return word }
  if is_among(word, not_men) { return "{word}s" }
  if is_among(word, takes_oes) { return "{word}es" }
  if paired_with(word, irregular_words) is some(plural) { return plural }
  for pair in irregular_endings.words() {
    if pair.cut(':') is (singular, some(plural)) and word.strip_suffix(singular) is some(front) {
      return "{front}{plural}"
    }
  }

  add_s(word)
}

// Whether the phrase can follow "two", as "bags of crisps", "blind mice" and "sheep" can.
pub fn may_be_plural(phrase: Str) -> Bool {
  word = split_last_word(phrase.lower_ascii().cut_text(" of ").0).1
  (word.ends_with("s") and not word.ends_with("ss"))
    or plural_of_word(word) == word
    or irregular_words.words().any(pair => pair.ends_with(":{word}"))
    or irregular_endings.words().any(pair => pair.cut(':').1 is some(end) and word.ends_with(end))
}
