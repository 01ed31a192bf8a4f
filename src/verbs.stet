// The endings of verbs, with British spelling.
import ./spelling {
  add_s, before_changing_y, double_last_letter, ends_in_short_syllable, ends_with_any, has_vowel,
  is_among, paired_with, split_last_word, syllable_count,
}

// The plain form, in lower case. It may be a phrase, such as "throw up" or "tap dance".
pub data Verb { plain: Text }

// A verb as the story uses it, whether its forms were guessed or the family gave them.
pub data VerbForms { plain: Text, past: Text, participle: Text, present: Text }

pub fn Verb.guess_forms(self) -> VerbForms {
  VerbForms { plain: @plain, past: @past(), participle: @participle(), present: @present() }
}

// These two are for a singular subject, as in "Dad jumps" and "Dad jumped".
fn Verb.present(self) -> Text { @inflect(present_of) }
fn Verb.past(self) -> Text { @inflect(past_of) }

fn Verb.participle(self) -> Text { @inflect(participle_of) }

// Whether it seems to have an ending already, as "running", "ran" and "runs" do.
pub fn Verb.seems_inflected(self) -> Bool {
  (_, word, _) = @split_at_head()
  if is_irregular(word) or is_among(word, only_look_inflected) { return false }
  if is_irregular_past(word) { return true }
  if prefixes.words()
      .any(prefix => word.strip_prefix(prefix) is some(root) and is_irregular_past(root)) {
    return true
  }

  if word.strip_suffix("ing") is some(stem) { return has_vowel(stem) }
  if word.strip_suffix("ed") is some(stem) {
    return has_vowel(stem) and not ends_with_any(word, "feed ceed")
  }

  word.ends_with("s") and not ends_with_any(word, "ss us")
}

const only_look_inflected = """
  saw found ground wound bore bound embed bobsled boing gas need seed weed heed resent relent
  rebound
  """

// "Put" isn't counted, since it's the plain form too.
fn is_irregular_past(word: Str) -> Bool {
  not is_irregular(word) and irregular_pasts.words().any(pair => pair.ends_with(":{word}"))
}

// A phrase that ends in one of these takes its ending there, as in "tap danced".
const last_word_verbs = """
  dance skate ski dive surf flop five jump walk wrestle climb board paint hoop glide ride hop roll
  race bomb slide fry
  """

// That isn't so after one of these, as in "threw paint".
const verbs_with_objects = "go do make take have throw spill eat drink play catch break"

// These take their ending on the last word too, though "fetch stick" and "stub toe" don't.
const two_word_verbs = """
  karate:chop sword:fight pillow:fight play:fight back:flip front:flip rugby:tackle tip:toe
  day:dream sun:bathe head:butt head:bang fist:bump belly:laugh pole:vault pogo:stick cart:wheel
  lip:sync beat:box baby:sit house:sit zig:zag drop:kick wolf:whistle spoon:feed blow:dry
  window:shop bird:watch people:watch break:dance
  """

fn is_two_word_verb(first: Str, last: Str) -> Bool {
  is_among("{first}:{last}", two_word_verbs)
    or (is_among(last, last_word_verbs) and not is_among(first, verbs_with_objects))
}

// Returns the word that takes the ending, between the text before it and the text after it.
fn Verb.split_at_head(self) -> (Str, Str, Str) {
  (first, _) = @plain.cut(' ')
  (_, last) = split_last_word(@plain)
  is_compound = @plain.count(" ") == 1 and is_two_word_verb(first, last)
  through_head = if is_compound { @plain[..] } else { first }
  (front, head) = split_last_word(through_head)
  (front, head, @plain[through_head.size..])
}

// Whether it's like "hop, skip and jump", and not like "jump up and down".
fn Verb.is_list(self) -> Bool {
  words = @plain.words().list()
  words is [.., _, "and" | "or", _] and words[..words.size - 3].all(word => word.ends_with(","))
}

fn Verb.inflect(self, form_of: fn(Str) -> Text) -> Text {
  if not @is_list() { return @inflect_head(form_of) }
  words = @plain.words().map(word => {
    if word is "and" | "or" { return Text(word) }
    plain = word.trim_suffix(",")
    Verb { plain }.inflect_head(form_of) + word[plain.size..]
  })

  words.join(" ")
}

fn Verb.inflect_head(self, form_of: fn(Str) -> Text) -> Text {
  (front, head, rest) = @split_at_head()
  (prefix, root) = split_prefix(head)
  "{front}{prefix}{form_of(root)}{rest}"
}

const prefixes = """
  un re pre over out under mis with for fore be in off up back baby house sight sun proof way joy
  hand type spoon breast trouble deep
  """

// Splits "joyride" into "joy" and "ride". Only an irregular verb is split off.
fn split_prefix(word: Str) -> (Str, Str) {
  if is_irregular(word) { return ("", word) }
  for prefix in prefixes.words() {
    if word.strip_prefix(prefix) is some(root) and is_irregular(root) {
      return (word[..prefix.size], root)
    }
  }

  ("", word)
}

fn is_irregular(word: Str) -> Bool { paired_with(word, irregular_pasts) is not none }

fn present_of(word: Str) -> Text {
  if paired_with(word, "be:is have:has") is some(form) { return form }
  takes_es = is_among(word, "go do echo veto torpedo")
  if takes_es { "{word}es" } else { add_s(word) }
}

fn past_of(word: Str) -> Text {
  if paired_with(word, irregular_pasts) is some(past) { return past }
  if word.ends_with("e") { return "{word}d" }
  if before_changing_y(word) is some(stem) { return "{stem}ied" }
  "{stem_before_vowel(word)}ed"
}

fn participle_of(word: Str) -> Text {
  if is_among(word, "be singe whinge sortie") or ends_with_any(word, "ee oe ye") {
    return "{word}ing"
  }

  if is_among(word, "die lie tie vie untie retie belie") { return "{word.trim_suffix("ie")}ying" }
  if word.strip_suffix("e") is some(stem) and not stem.ends_with("i") { return "{stem}ing" }
  "{stem_before_vowel(word)}ing"
}

// The spelling doesn't show which longer verbs stress their last syllable, and so double its end.
// Nearly all do that end in b, g or p.
const doubling_endings = """
  b g p admit commit omit permit submit transmit emit outwit acquit prefer refer defer confer infer
  transfer deter occur recur incur concur regret forget begin forbid upset embed program format chat
  sit run swim spin trot sled knit cut plan spit refit abhor demur allot abet rebut repot suntan
  deadpan
  """

// These end as one of those does, but don't double.
const not_doubling_endings = """
  vomit visit deposit transit llop velop gossip bishop fillip chirrup syrup
  """

fn stem_before_vowel(word: Str) -> Text {
  if word.ends_with("ic") or word == "bivouac" { return "{word}k" }
  root = word.strip_prefix("un") else word.strip_prefix("out") else word.trim_prefix("over")
  is_stressed = syllable_count(root) == 1
    or (ends_with_any(word, doubling_endings) and not ends_with_any(word, not_doubling_endings))

  doubles = (ends_in_short_syllable(word) and (is_stressed or word.ends_with("l")))
    or is_among(word, "dial trial duel fuel refuel up")

  if doubles { double_last_letter(word) } else { word }
}

// "behave", "belay", "belie" and "relay" are here only so that they aren't split after a prefix.
const irregular_pasts = """
  arise:arose awake:awoke be:was bear:bore beat:beat become:became befall:befell begin:began
  behold:beheld bend:bent bet:bet bid:bid bind:bound bite:bit bleed:bled blow:blew break:broke
  breed:bred bring:brought broadcast:broadcast build:built burst:burst buy:bought cast:cast
  catch:caught choose:chose cling:clung come:came cost:cost creep:crept cut:cut deal:dealt dig:dug
  do:did draw:drew drink:drank drive:drove eat:ate fall:fell feed:fed feel:felt fight:fought
  find:found flee:fled fling:flung fly:flew forbid:forbade forget:forgot forgive:forgave
  forsake:forsook freeze:froze get:got give:gave go:went grind:ground grow:grew hang:hung have:had
  hear:heard hide:hid hit:hit hold:held hurt:hurt keep:kept kneel:knelt know:knew lay:laid lead:led
  leap:leapt leave:left lend:lent let:let lie:lay light:lit lose:lost make:made mean:meant meet:met
  pay:paid partake:partook put:put quit:quit read:read relay:relayed rid:rid ride:rode ring:rang
  rise:rose run:ran say:said see:saw seek:sought sell:sold send:sent set:set shake:shook shed:shed
  shine:shone shoot:shot shrink:shrank shut:shut sing:sang sink:sank sit:sat slay:slew sleep:slept
  slide:slid sling:slung slink:slunk slit:slit smite:smote speak:spoke speed:sped spend:spent
  spin:spun spit:spat split:split spread:spread spring:sprang stand:stood steal:stole stick:stuck
  sting:stung stink:stank stride:strode strike:struck string:strung strive:strove swear:swore
  sweep:swept swim:swam swing:swung take:took teach:taught tear:tore tell:told think:thought
  throw:threw thrust:thrust tread:trod upset:upset wake:woke wear:wore weave:wove weep:wept win:won
  wind:wound wring:wrung write:wrote browbeat:browbeat hamstring:hamstrung
  behave:behaved belay:belayed belie:belied
  """
