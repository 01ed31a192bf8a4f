import ./events { Cameo, Fate, Loss, Recovery, Scene, item_count }
import ./facts { Facts }
import ./packing { familiar_things, words_with }
import ./things { Thing }

// Nonsense words can't turn up in the script by chance.
const nonsense = ["zorp", "ibbet", "quangle", "flumph", "oggin", "snerd"]

fn nonsense_words(known: [Facts; item_count]) -> Words {
  words_with(one_per_item(item => Thing {
    noun: nouns.countable(nonsense[item]),
    facts: known[item],
  }))
}

fn story_text(words: Words, seed: u32) -> Text { tell(words, seed).lines().join(" ") }

test "every word is in the story, with its article or ending" (
  known: [Facts; item_count],
  seed: u32,
) {
  text = story_text(nonsense_words(known), seed)
  expect text.contains("a zorp, an ibbet, a quangle, a flumph, an oggin and a snerd.")
  for form in ["swam", "yodelling", "biggest", "an honest", "cries", "smellier"] {
    expect text.contains(form)
  }
}

test "the words of an event name its thing and no other" (known: [Facts; item_count], seed: u32) {
  trip = plot.plot(known, seed)
  var narrator = Narrator.new(nonsense_words(known), trip, seed)
  for event in trip.events {
    narrator.paragraphs = [""]
    narrator.narrate(event)
    text = narrator.paragraphs.join(" ")
    for item, word in nonsense {
      // A launch follows the flop that named the thing.
      if event != :lost(:launched, item) { expect text.contains(word) == (event.item() == item) }
    }
  }
}

test "every passage is whole sentences, whatever thing is in it" {
  words = words_with(familiar_things(["oboe", "scissors", "teacher", "Dad", "sand", "moon"]))
  var narrator = Narrator.new(words, Trip.new([Facts {}; item_count]), 0)
  blanks.add_thing(edit narrator.blanks, words.things[each(0..item_count)])
  narrator.blanks["survivors"] = "the oboe"
  narrator.blanks["doubled"] = "two oboes"
  for _, group in passages {
    for passage in group {
      text = passage.fill(narrator.blanks)
      expect ends_like_a_sentence(text)
      for sentence in text.split_text(". ") { expect sentence[0] is 'A'..='Z' | '"' }
    }
  }
}

fn ends_like_a_sentence(text: Str) -> Bool {
  spelling.ends_with_any(text.trim_suffix("\""), ". ! ?")
}

test "the ending lists as kept just what's still at hand" (known: [Facts; item_count], seed: u32) {
  trip = plot.plot(known, seed)
  paragraphs = tell(nonsense_words(known), seed).paragraphs
  (kept, some(others)) =
    (paragraphs[paragraphs.size - 2] + " ").cut_text(". ") else panic("no sentence")
  for item, word in nonsense {
    expect kept.contains(word) == (trip.fate(item) == :at_hand)
    expect others.contains(word) == (trip.fate(item) != :at_hand)
  }
}

test "the script has a cue for everything that can happen" {
  var cues = Scene.all.map(scene => "scene {scene.name}")
  cues += Cameo.all.map(cameo => "appeared {cameo.name}")
  cues += Loss.all.map(loss => "lost {loss.name}")
  cues += Recovery.all.map(recovery => "recovered {recovery.name}")
  cues += ["pieces saved", "pieces lost"]
  for fate in Fate.all {
    if fate != :at_hand { cues += ["missed {fate.name}", "ended {fate.name}"] }
  }

  for job in Job.all {
    cues.push("solved {job.name}")

    // Gluing and hooking are done at the first try or not at all.
    if job is :glue | :hook { continue }
    cues += ["tried {job.name}", "flaw {job.needs.name}"]
    if job.also_needs is some(property) { cues.push("flaw {property.name}") }
  }

  expect cues.filter(cue => not passages.has(cue)).is_empty()
}

// Only the umbrella is any use.
test "the title names the most useful thing, and the last line doubles it" {
  words = words_with(familiar_things(["pen", "book", "leaf", "pencil", "comb", "umbrella"]))
  story = tell(words, 1)
  expect story.title == "We Packed an Umbrella"
  expect story.paragraphs.last() is some(last) and last.ends_with("two umbrellas.")
  expect story.lines().all(line => line.char_count() <= 72)
  expect title_for(nouns.countable("bag of iPads")) == "We Packed a Bag of iPads"
}

// The first forty stories that these things can have.
fn stories_with(packed: [Str; item_count]) -> List<Text> {
  words = words_with(familiar_things(packed))
  List.filled_by(40, seed => story_text(words, u32(seed)))
}

// This story once left the pencil to the tide, and then had it at home.
test "a broken thing that's at home in the end was saved from the tide" {
  text = stories_with(["underpants", "pencil", "unicorn", "bike", "apple", "scooter"])[11]
  expect text.contains("scooped up the pieces of the pencil")
  expect text.contains("The pencil is still in pieces")
}

test "pieces that were left to the tide aren't at home in the end" {
  texts = stories_with(["sock", "pencil", "pen", "comb", "book", "leaf"])
  left = texts.filter(text => text.contains("tidied away the pieces of the pencil"))
  expect not left.is_empty()
  for text in left {
    expect text.contains("The sea still has every bit of the pencil")
    expect not text.contains("still in pieces")
  }
}

test "a family that saved only pieces doesn't go home with nothing at all" {
  texts = stories_with(["egg", "plate", "piano", "fridge", "bike", "scooter"])
  expect texts.any(text => text.contains("nothing that was in one piece."))
  expect not texts.any(text => text.contains("nothing at all") and text.contains("still in pieces"))
}
