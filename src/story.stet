// Tells a trip in words.
import random
import ./blanks { Words }
import ./events { Event, Item }
import ./jobs { Job }
import ./script { Blanks, Passage }
import ./trip { Trip }

const script_text: Str = embed "script.txt"
const passages: Map<Text, List<Passage>> = script.parse(script_text)

// Returns the story's paragraphs. The trip has to be one that was plotted for these words' things.
pub fn tell(words: Words, trip: Trip, seed: u32) -> List<Text> {
  var narrator = Narrator.new(words, trip, seed)
  narrator.say("packing")
  narrator.say("journey")
  for event in trip.events { narrator.narrate(event) }
  narrator.paragraphs
}

type Narrator {
  words: Words,
  so_far: Trip,
  rng: random.Rng,
  blanks: Blanks,
  said: List<Passage> = [],
  paragraphs: List<Text> = [],
}

fn Narrator.new(words: Words, trip: Trip, seed: u32) -> Narrator {
  var rng = random.stream(seed, 1)
  story_blanks = blanks.for_story(words, edit rng)
  Narrator { words, so_far: Trip.new(trip.things), rng, blanks: story_blanks }
}

fn Narrator.narrate(edit self, event: Event) {
  match event {
    :scene(scene) => @say("scene {scene.name}")
    :solved(job, item) => @say_about(item, "solved {job.name}")
    :flopped(job, item) => {
      @say_about(item, "tried {job.name}")
      @say_about(item, "flaw {@flaw_name(job, item)}")
    }
    :missed(_, item) => @say_about(item, "missed {@so_far.fate(item).name}")
    :appeared(cameo, item) => @say_about(item, "appeared {cameo.name}")
    :lost(loss, item) => @say_about(item, "lost {loss.name}")
    :recovered(recovery, item) => @say_about(item, "recovered {recovery.name}")
  }

  if not @so_far.offer(event) { panic("the event was fair when it was plotted") }
}

fn Narrator.flaw_name(self, job: Job, item: Item) -> Text {
  match job.flaw(@so_far.things[item]) else panic("only a flawed thing flops") {
    :lacks(property) => property.name
    :too_bendy => "too_bendy"
  }
}

fn Narrator.say_about(edit self, item: Item, cue: Str) {
  thing = @words.things[item]
  blanks.add_thing(edit @blanks, thing)
  for_creature = "{cue} creature"
  @say(if thing.facts.has(:creature) and passages.has(for_creature) { for_creature } else { cue })
}

// Adds one of the cue's passages, and repeats none until it has used them all.
fn Narrator.say(edit self, cue: Str) {
  choices = passages.get(cue) else panic("the script has every cue")
  fresh = choices.filter(choice => not @said.has(choice))
  passage = @rng.choice(fresh) else @rng.choice(choices) else panic("every cue has a passage")
  text = passage.fill(@blanks)
  if passage.opens_paragraph {
    @paragraphs.push(text)
  } else {
    @paragraphs[@paragraphs.size - 1].add(" {text}")
  }

  @said.push(passage)
}
