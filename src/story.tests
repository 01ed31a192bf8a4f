import ./choices { Choice }
import ./events { Cameo, Fate, Loss, Recovery, Scene, item_count }
import ./facts { Answer, Facts }
import ./family
import ./jobs { Job }
import ./noun_phrases
import ./packing { familiar_things, made_up_facts, words_with }
import ./reader
import ./things { Thing }

// Nonsense words can't turn up in the script by chance.
const nonsense = ["zorp", "ibbet", "quangle", "flumph", "oggin", "snerd"]

fn nonsense_words(known: [Facts; item_count]) -> Words {
  words_with(one_per_item(item => Thing {
    noun: nouns.countable(nonsense[item]),
    facts: known[item],
  }))
}

fn story_text(words: Words, seed: u32) -> Text { tell(words, seed).lines().join(" ") }

// Stories 0 to 199, or as many as `count` says.
fn numbered_stories(packed: [Thing; item_count], count: Size = 200) -> List<Text> {
  words = words_with(packed)
  List.filled_by(count, seed => story_text(words, u32(seed)))
}

// All the parts of a story, put together. Once the choices run out, it's up to the game.
fn chosen_story(known: [Facts; item_count], seed: u32, made: [Choice]) -> Story {
  var told = List<Text>(), count = 0
  ending = tell_in_parts(nonsense_words(known), seed, part => {
    told += part.paragraphs
    count += 1
    made.get(count - 1) else :up_to_game
  })

  Story { title: ending.title, paragraphs: told + ending.paragraphs }
}

test "every word is in the story, with its article or ending" (
  known: [Facts; item_count],
  seed: u32,
) {
  chosen = chosen_story(known, seed, family.random_choices(known, seed))
  for text in [story_text(nonsense_words(known), seed), chosen.lines().join(" ")] {
    expect text.contains("a zorp, an ibbet, a quangle, a flumph, an oggin and a snerd.")
    for form in ["swam", "yodelling", "biggest", "an honest", "cries", "smellier"] {
      expect text.contains(form)
    }
  }
}

// Every story has these cues, so no choice of passages can leave a word out.
test "each word has a cue whose passages all use it" {
  (cue, needed) = each(
    ("packing", `{everything}`),
    ("packing", `the {adj1-est} `),
    ("journey", `{verb1-ed}`),
    ("scene tide_comes_in", `{a-adj2} wave`),
    ("scene on_the_rock", `{verb2-ing}`),
    ("moral", `{adj3-er}`),
    ("moral", `{verb3-s}`),
  )

  expect passages.get(cue) is some(group) and group.all(passage => passage.text.contains(needed))
}

// A fixed "a" would be wrong for half of the words that might follow it.
test "no passage puts an article of its own before a word that brings one" {
  for _, group in passages {
    for passage in group {
      text = " {passage.text.lower_ascii()}"
      expect not [` a {`, ` an {`, ` the {the}`, ` the {a-`].any(slip => text.contains(slip))
    }
  }
}

const familiar_list: Str = embed "familiar.txt"

test "every familiar noun is packed as the list words it" {
  phrases = familiar_list.lines()
    .filter(line => not line.is_blank() and not line.starts_with("#"))
    .flat_map(
      line => line.cut(':').0.split(',').map(phrase => phrase.trim().replace("several ", "some "))
    )
  expect phrases.size == things.familiar.size
  for first in 0..phrases.size by item_count {
    packed = one_per_item(item => phrases[(first + item) % phrases.size])
    found = one_per_item(item => {
      things.look_up(noun_phrases.noun(packed[item]).word, [])?.as_given
        else panic("it's on the list")
    })

    expect story_text(words_with(found), u32(first))
      .contains(" {packed[..5].join(", ")} and {packed[5]}.")
  }
}

test "the words of an event name its thing and no other" (known: [Facts; item_count], seed: u32) {
  trip = plot.plot(known, seed)
  var narrator = Narrator.new(nonsense_words(known), seed)
  for event in trip.events {
    narrator.paragraphs = [""]
    narrator.narrate(event)
    text = narrator.paragraphs.join(" ")
    for item, word in nonsense {
      // A launch follows the flop that named the thing.
      if event != :lost(:launched, item) { expect text.contains(word) == (event.item() == item) }
    }
  }
}

// All that any passage about the thing could need.
fn blanks_about(words: Words, item: Item) -> Blanks {
  var rng = random.new(0)
  var filled = blanks.for_story(words, edit rng)
  blanks.add_thing(edit filled, words.things[item])
  filled["survivors"] = "the oboe"
  filled["doubled"] = "two oboes"
  filled
}

test "every passage says what its cue means, and nothing else" {
  filled = blanks_about(nonsense_words([Facts {}; item_count]), 0)
  for cue, group in passages {
    is_about_thing = spelling.starts_with_any(
      cue,
      "solved tried missed overlooked appeared lost pieces recovered ended",
    )
    for passage in group {
      readings = reader.read(passage.fill(filled), nonsense)
      expect readings.map(reading => reading.meaning) == [cue]
      if is_about_thing and cue != "lost launched" { expect readings[0].subject == 0 }
    }
  }
}

// What a story should say at one point, and of which thing.
data Statement { meaning: Text, about: Item? = none }

fn about(trip: Trip, item: Item, meaning: Str) -> Statement {
  is_told_apart = trip.things[item].creature == :yes and reader.knows("{meaning} creature")
  Statement { meaning: if is_told_apart { "{meaning} creature" } else { meaning }, about: item }
}

// A flaw that a reader is told of has to be true of the thing, and a doubt has to be unsettled.
// Either has to matter for the job.
fn is_real_reason(meaning: Str, thing: Facts, job: Job, is_doubt: Bool) -> Bool {
  reason = meaning.strip_prefix(if is_doubt { "doubt " } else { "flaw " }) else return false
  name = reason.trim_suffix(" creature")
  if name == "too_bendy" {
    return thing.bends == (if is_doubt { Answer.unsure } else { :yes })
      and job is :prop_tent | :drape_tent | :paddle
  }

  property = facts.Property.from_name(name) else return false
  thing.get(property) == (if is_doubt { Answer.unsure } else { :no })
    and (job.needs == property or job.also_needs == property)
}

fn is_pitching(event: Event) -> Bool { event is :solved(:prop_tent | :drape_tent, _) }

fn was_avoidable(scene: Scene, so_far: Trip) -> Bool {
  so_far.events.any(
    event => (scene, event) is (:gull_stays, :overlooked(:scare_gull, _))
      | (:stays_cold, :overlooked(:keep_warm, _))
      | (:drifted_ashore, :overlooked(:paddle, _))
  )
}

fn statement_for(event: Event, so_far: Trip) -> Statement {
  match event {
    :scene(scene) if was_avoidable(scene, so_far) => Statement {
      meaning: "scene {scene.name} needlessly",
    }
    :scene(scene) => Statement { meaning: "scene {scene.name}" }
    :solved(job, item)
      if is_pitching(event) and so_far.events.any(earlier => is_pitching(earlier)) =>
        about(so_far, item, "solved {job.name} again")
    :solved(job, item) => about(so_far, item, "solved {job.name}")
    :flopped(job, item) | :doubted(job, item) => about(so_far, item, "tried {job.name}")
    :missed(_, item) => about(so_far, item, "missed {so_far.fate(item).name}")
    :overlooked(job, item) if job is :be_raft | :call_help | :signal_help =>
      about(so_far, item, "overlooked {job.name}")
    :overlooked(_, item) => about(so_far, item, "overlooked")
    :appeared(cameo, item) => about(so_far, item, "appeared {cameo.name}")
    :lost(loss, item) => about(so_far, item, "lost {loss.name}")
    :recovered(recovery, item) => about(so_far, item, "recovered {recovery.name}")
    :pieces_saved(item) => about(so_far, item, "pieces saved")
    :pieces_lost(item) => about(so_far, item, "pieces lost")
  }
}

fn statements_at_home(trip: Trip) -> List<Statement> {
  gone = every_item().filter(item => trip.fate(item) != :at_hand)
  has_pieces = gone.any(item => trip.fate(item) == :broken)
  home = if gone.size < item_count {
    "home"
  } else if has_pieces {
    "home pieces"
  } else {
    "home empty"
  }

  var statements: List<Statement> = [Statement { meaning: home }]
  statements += gone.map(item => about(trip, item, "ended {trip.fate(item).name}"))
  for (scene, meaning) in [
    (Scene.no_supper, "after hunger"),
    (:stays_cold, "after cold"),
    (:gull_stays, "after gull"),
  ] {
    if trip.has_scene(scene) { statements.push(Statement { meaning }) }
  }

  statements + [Statement { meaning: "moral" }, Statement { meaning: "next year" }]
}

// Reads the printed story against its plot, and returns the meanings that were found in it.
fn check_telling(known: [Facts; item_count], seed: u32, made: [Choice] = []) -> List<Text> {
  told = if made.is_empty() {
    tell(nonsense_words(known), seed)
  } else {
    chosen_story(known, seed, made)
  }

  readings = reader.read(told.lines().join(" "), nonsense)
  var unread = readings.reversed(), so_far = Trip.new(known)
  expect_next(edit unread, Statement { meaning: "packing" })
  expect_next(edit unread, Statement { meaning: "journey" })
  for event in plot.plot_with(known, seed, made).trip.events {
    expect_next(edit unread, statement_for(event, so_far))
    if event is :flopped(job, item) | :doubted(job, item) {
      expect unread.pop() is some(flaw)
        and flaw.subject == item
        and is_real_reason(flaw.meaning, known[item], job, is_doubt: event is :doubted(_, _))
    }

    expect so_far.offer(event)
  }

  for statement in statements_at_home(so_far) { expect_next(edit unread, statement) }
  expect unread.is_empty()
  readings.map(reading => reading.meaning)
}

fn expect_next(edit unread: List<reader.Reading>, statement: Statement) {
  reading = unread.pop() else panic("the story ends too soon")
  expect reading.meaning == statement.meaning
  if statement.about is some(item) { expect reading.subject == item }
}

test "a story reads as its plot, from start to end" (known: [Facts; item_count], seed: u32) {
  _ = check_telling(known, seed)
  _ = check_telling(known, seed, family.random_choices(known, seed))
}

test "everything that the script can say is read in some story, in its right place" {
  var found = Set<Text>()
  for seed in 0..600 { found.extend(check_telling(made_up_facts(seed), u32(seed))) }

  for seed in 0..1500 {
    known = made_up_facts(seed)
    found.extend(check_telling(known, u32(seed), family.random_choices(known, u32(seed))))
  }

  // With so much that's too bulky to save, nothing whole may come home.
  for last in ["plate", "car"] {
    bulky = packing.facts_of(["egg", "piano", "fridge", "bike", "scooter", last])
    for seed in 0..40 { found.extend(check_telling(bulky, u32(seed))) }
  }

  // The last line has another form for a thing with a name, which none of these is.
  expect passages.keys().filter(cue => not found.has(cue)) == ["next year one"]
}

test "every passage is whole sentences, whatever thing is in it" {
  words = words_with(familiar_things(["oboe", "scissors", "teacher", "Dad", "sand", "moon"]))
  filled = blanks_about(words, each(0..item_count))
  for _, group in passages {
    for passage in group {
      text = passage.fill(filled)
      expect ends_like_a_sentence(text)
      for sentence in text.split_text(". ") { expect sentence[0] is 'A'..='Z' | '"' }
    }
  }
}

fn ends_like_a_sentence(text: Str) -> Bool {
  spelling.ends_with_any(text.trim_suffix("\""), ". ! ?")
}

test "the ending lists as kept just what's still at hand" (known: [Facts; item_count], seed: u32) {
  trip = plot.plot(known, seed)
  paragraphs = tell(nonsense_words(known), seed).paragraphs
  (kept, some(others)) =
    (paragraphs[paragraphs.size - 2] + " ").cut_text(". ") else panic("no sentence")
  for item, word in nonsense {
    expect kept.contains(word) == (trip.fate(item) == :at_hand)
    expect others.contains(word) == (trip.fate(item) != :at_hand)
  }
}

test "the script has a cue for everything that can happen" {
  var cues = Scene.all.map(scene => "scene {scene.name}")
  cues += Cameo.all.map(cameo => "appeared {cameo.name}")
  cues += Loss.all.map(loss => "lost {loss.name}")
  cues += Recovery.all.map(recovery => "recovered {recovery.name}")
  cues += ["pieces saved", "pieces lost", "solved prop_tent again", "solved drape_tent again"]
  for fate in Fate.all {
    if fate != :at_hand { cues += ["missed {fate.name}", "ended {fate.name}"] }
  }

  for job in Job.all {
    cues.push("solved {job.name}")

    // Gluing and hooking are done at the first try or not at all.
    if job is :glue | :hook { continue }
    cues += ["tried {job.name}", "flaw {job.needs.name}", "doubt {job.needs.name}"]
    if job.also_needs is some(other) { cues += ["flaw {other.name}", "doubt {other.name}"] }
  }

  expect cues.filter(cue => not passages.has(cue)).is_empty()
}

// Only the umbrella is any use.
test "the title names the most useful thing, and the last line doubles it" {
  words = words_with(familiar_things(["pen", "book", "leaf", "pencil", "comb", "umbrella"]))
  story = tell(words, 1)
  expect story.title == "We Packed an Umbrella"
  expect story.paragraphs.last() is some(last) and last.ends_with("two umbrellas.")
  expect story.lines().all(line => line.char_count() <= 72)
  expect title_for(nouns.countable("bag of iPads")) == "We Packed a Bag of iPads"
}

// This story once left the pencil to the tide, and then had it at home.
test "a broken thing that's at home in the end was saved from the tide" {
  packed = familiar_things(["underpants", "pencil", "unicorn", "bike", "apple", "scooter"])
  text = story_text(words_with(packed), 11)
  expect text.contains("scooped up the pieces of the pencil")
  expect text.contains("The pencil is still in pieces")
}

test "pieces that were left to the tide aren't at home in the end" {
  texts = numbered_stories(familiar_things(["sock", "pencil", "pen", "comb", "book", "leaf"]), 40)
  left = texts.filter(text => text.contains("tidied away the pieces of the pencil"))
  expect not left.is_empty()
  for text in left {
    expect text.contains("The sea still has every bit of the pencil")
    expect not text.contains("still in pieces")
  }
}

test "a family that saved only pieces doesn't go home with nothing at all" {
  texts =
    numbered_stories(familiar_things(["egg", "plate", "piano", "fridge", "bike", "scooter"]), 40)
  expect texts.any(text => text.contains("nothing that was in one piece."))
  expect not texts.any(text => text.contains("nothing at all") and text.contains("still in pieces"))
}

// The first forty stories, with a new thing in place of the first.
fn stories_about(word: Str, properties: Str) -> List<Text> {
  var packed = familiar_things(["pen", "pen", "sock", "comb", "leaf", "surfboard"])
  known = facts.parse(properties) else panic("the list names only properties")
  packed[0] = Thing { noun: nouns.countable(word), facts: known }
  numbered_stories(packed, 40)
}

test "the lighthouse keeper who came with us isn't the one in the lighthouse" {
  texts = stories_about("lighthouse keeper", "creature loud")
  expect texts.any(text => text.contains("knocked the lighthouse keeper out of bed"))
  expect not texts.any(text => text.contains("Then the lighthouse keeper let out a noise"))
}

test "the story doesn't say that we lack a thing that we packed" {
  word = each("picnic", "peg", "tent pole", "paddle")
  expect not stories_about(word, "floats").any(text => text.contains("no {word}"))
}

// Each run of one or two words that comes straight after `first`, anywhere in the script.
fn words_after(first: Str) -> List<Text> {
  var found = List<Text>()
  for _, group in passages {
    for passage in group {
      for clause in passage.text.lower_ascii().split_in(ascii_set(`.,!?"{}`)) {
        words = clause.words().list()
        for at, word in words {
          if word != first { continue }
          for end in at + 2..=min(at + 3, words.size) {
            found.push_unique(words[at + 1..end].join(" "))
          }
        }
      }
    }
  }

  found
}

test "nothing that's packed is called what the script calls something else" {
  for word in words_after("the") {
    thing = Thing { noun: nouns.countable(word), facts: Facts {} }
    expect blanks.story_name(thing.noun) != "the {word}"
  }
}

// Anything may have been packed, so a new "no" in the script needs a second look.
test "the script denies only what's so whatever was packed" {
  denied = words_after("no").filter(phrase => not phrase.has(' '))
  expect denied.sorted() == ["getting", "help", "light", "louder", "supper", "tune", "water"]
}

fn speaks_of_tent(text: Str) -> Bool {
  text.lower_ascii()
    .split_in(ascii_set(` .,!?"'`))
    .any(word => word is "tent" | "tents" | "canvas" | "pole" | "roof")
}

// The rest of the story, from the sentence in which the sea takes the camp.
fn after_the_camp(text: Str) -> Str {
  text.cut_text("sea closed over the camp").1
    else text.cut_text("sea helped itself to the campsite").1
    else panic("the sea takes the camp in every story")
}

test "the piano that held up the tent sinks, and the tent isn't heard of again" {
  packed = ["piano", "sausage", "bucket", "scissors", "pillow", "jam"]
  for text in numbered_stories(familiar_things(packed)) {
    rest = after_the_camp(text)
    expect not speaks_of_tent(rest)
    expect reader.read(rest, packed).has(reader.Reading { meaning: "lost sank", subject: 0 })
  }
}

// This goes by the words alone, so it covers any event or passage that might bring the tent back.
fn check_tent_stays_gone(known: [Facts; item_count], seed: u32) {
  check_no_taken_tent(story_text(nonsense_words(known), seed))
  check_no_taken_tent(
    chosen_story(known, seed, family.random_choices(known, seed)).lines().join(" ")
  )
}

fn check_no_taken_tent(text: Str) {
  var is_gone = false
  for sentence in text.split_text(". ") {
    meanings = reader.read(sentence, []).map(reading => reading.meaning)

    // Once the wind has it, we may still wish for a tent when it rains.
    if is_gone and meanings != ["scene soaked_in_the_open"] {
      expect (sentence, speaks_of_tent(sentence)) == (sentence, false)
    }

    is_gone =
      is_gone or meanings.has("scene tent_blows_away") or meanings.has("scene tide_takes_camp")
  }

  expect is_gone
}

test "no story speaks of a tent that the wind or the sea has taken" (
  known: [Facts; item_count],
  seed: u32,
) {
  check_tent_stays_gone(known, seed)
}

test "no story speaks of a tent that the wind or the sea has taken, on the made-up trips too" {
  for seed in 0..600 { check_tent_stays_gone(made_up_facts(seed), u32(seed)) }
}

test "the trombone is mended, the tent goes up on it, and we aren't rained on in the open" {
  packed = ["trombone", "sausage", "bucket", "scissors", "pillow", "jam"]
  meanings = reader.read(numbered_stories(familiar_things(packed))[1], packed)
    .map(reading => reading.meaning)
  expect meanings.find("recovered glued") is some(at)
    and meanings[at + 1] == "solved prop_tent again"
  expect not meanings.has("scene soaked_in_the_open")
}

test "a passage that puts the tent up again says so" {
  for cue, group in passages {
    if cue.contains(" again") {
      expect group.all(passage => passage.text.contains(" up again"))
    }
  }
}

fn check_leaving_to_game(known: [Facts; item_count], seed: u32) {
  usual = tell(nonsense_words(known), seed)
  in_parts = chosen_story(known, seed, [])
  expect in_parts.title == usual.title
  expect in_parts.paragraphs.join(" ") == usual.paragraphs.join(" ")
}

test "leaving every choice to the game gives the usual story" (
  known: [Facts; item_count],
  seed: u32,
) {
  check_leaving_to_game(known, seed)
}

test "leaving every choice to the game gives the usual story, on the made-up trips too" {
  for seed in 0..600 { check_leaving_to_game(made_up_facts(seed), u32(seed)) }
}

// This goes by the words alone, so it covers any passage that might deny what we had.
test "a story that names a thing that would have done doesn't go on to say that we had nothing" {
  var count = 0
  for seed in 0..600 {
    known = made_up_facts(seed)
    told = chosen_story(known, u32(seed), family.random_choices(known, u32(seed)))
    for paragraph in told.paragraphs {
      (_, some(rest)) = paragraph.cut_text("would have done") else continue
      if rest.starts_with(" nicely, if") { continue }
      count += 1

      // A tent whose pole has broken has nothing left to lean on.
      expect not rest.replace("nothing left to lean on", "").contains("nothing")
    }
  }

  expect count > 100
}

fn checksum_of(texts: [Text]) -> Int {
  var checksum = 0
  for byte in texts.join("\n").bytes { checksum = (checksum * 257 + Int(byte)) % 1_000_000_007 }
  checksum
}

// The number was taken before the game had choices, so that `--story N` still tells the story that
// a family remembers. It should change only when the stories are meant to.
test "each story number tells the story that it always has" {
  var texts = numbered_stories(familiar_things([
    "trombone", "sausage", "bucket", "scissors", "pillow", "jam",
  ]))
  for seed in 0..600 {
    texts.push(story_text(nonsense_words(made_up_facts(seed)), u32(seed)))
  }

  expect checksum_of(texts) == 473_316_879
}

test "each story number tells the story that it always has, given the same choices" {
  texts = List.filled_by(600, seed => {
    known = made_up_facts(seed)
    chosen_story(known, u32(seed), family.random_choices(known, u32(seed))).lines().join(" ")
  })

  expect checksum_of(texts) == 832_620_146
}
