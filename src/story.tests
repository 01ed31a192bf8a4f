import arrays
import ./events { item_count }
import ./facts { Facts }
import ./nouns
import ./packing { familiar_things, words_with }
import ./plot
import ./spelling
import ./things { Thing }

// Nonsense words can't turn up in the script by chance.
const nonsense = ["zorp", "ibbet", "quangle", "flumph", "oggin", "snerd"]

fn nonsense_words(known: [Facts; item_count]) -> Words {
  var things = arrays.map(nonsense, word => Thing { noun: nouns.countable(word), facts: Facts {} })
  for item, edit thing in things { thing.facts = known[item] }
  words_with(things)
}

fn story_text(words: Words, seed: u32) -> Text {
  trip = plot.plot(arrays.map(words.things, thing => thing.facts), seed)
  tell(words, trip, seed).join("\n")
}

test "every word is in the story, with its article or ending" (
  known: [Facts; item_count],
  seed: u32,
) {
  text = story_text(nonsense_words(known), seed)
  expect text.contains("a zorp, an ibbet, a quangle, a flumph, an oggin and a snerd.")
  for form in ["swam", "yodelling", "biggest", "an honest"] { expect text.contains(form) }
}

test "the words of an event name its thing and no other" (known: [Facts; item_count], seed: u32) {
  trip = plot.plot(known, seed)
  var narrator = Narrator.new(nonsense_words(known), trip, seed)
  for event in trip.events {
    narrator.paragraphs = [""]
    narrator.narrate(event)
    text = narrator.paragraphs.join(" ")
    for item, word in nonsense {
      // A launch follows the flop that named the thing.
      if event != :lost(:launched, item) { expect text.contains(word) == (event.item() == item) }
    }
  }
}

test "every passage is whole sentences, whatever thing is in it" {
  words = words_with(familiar_things(["oboe", "scissors", "teacher", "Dad", "sand", "moon"]))
  var narrator = Narrator.new(words, Trip.new([Facts {}; item_count]), 0)
  blanks.add_thing(edit narrator.blanks, words.things[each(0..item_count)])
  for _, group in passages {
    for passage in group {
      text = passage.fill(narrator.blanks)
      expect ends_like_a_sentence(text)
      for sentence in text.split_text(". ") { expect sentence[0] is 'A'..='Z' | '"' }
    }
  }
}

fn ends_like_a_sentence(text: Str) -> Bool {
  spelling.ends_with_any(text.trim_suffix("\""), ". ! ?")
}
