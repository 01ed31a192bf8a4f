// Tells a trip in words.
import random
import unicode
import unicode/wrapping
import ./blanks { Words }
import ./choices { Choice, Question }
import ./events { Event, Item, Scene, every_item, one_per_item }
import ./jobs { Flaw, Job }
import ./nouns { Noun }
import ./plot
import ./script { Blanks, Passage, passages }
import ./spelling { capitalize, is_among }
import ./trip { Trip }

pub data Story { title: Text, paragraphs: List<Text> }

// The same words and seed always give the same story.
pub fn tell(words: Words, seed: u32) -> Story {
  var narrator = Narrator.new(words, seed)
  narrator.finish(plot.plot(narrator.so_far.things, seed))
}

// A part of a story that ends at a question, and the trip as it stands there.
pub data Part { paragraphs: List<Text>, question: Question, so_far: Trip }

// Hands each part to `ask`, and returns the title and what follows the last question. The trip is
// plotted afresh after each choice, and only what's new in it is told.
pub fn tell_in_parts<E>(words: Words, seed: u32, ask: fn(Part) -> Choice fails E) -> Story {
  var narrator = Narrator.new(words, seed), made = List<Choice>()
  loop {
    plotted = plot.plot_with(narrator.so_far.things, seed, made)
    stop = plotted.stops.get(made.size) else return narrator.finish(plotted.trip)
    narrator.catch_up(plotted.trip.events[..stop.after])
    paragraphs = replace(edit narrator.paragraphs, [])
    made.push(ask(Part { paragraphs, question: stop.question, so_far: narrator.so_far }))
  }
}

// The thing that solved the most problems.
fn hero_of(trip: Trip) -> Item {
  every_item().max_by(item => trip.events.count(event => event is :solved(_, by) and by == item))
    else panic("something was packed")
}

fn title_for(hero: Noun) -> Text {
  title_words = hero.indefinite().words().map(word => {
    keeps_case = is_among(word, "a an the of in on") or word != unicode.lower(word)
    if keeps_case { Text(word) } else { capitalize(word) }
  })

  "We Packed {title_words.join(" ")}"
}

const page_width = 72.0

// The story as it's printed.
pub fn Story.lines(self) -> List<Text> { @heading() + as_lines(@paragraphs) }

pub fn Story.heading(self) -> List<Text> { [@title, "=".repeat(unicode.display_width(@title))] }

// Each paragraph has a blank line before it.
pub fn as_lines(paragraphs: [Text]) -> List<Text> {
  var lines = List<Text>()
  for paragraph in paragraphs {
    lines.push("")
    lines += wrapping.at_spaces(paragraph, page_width, word => F64(unicode.display_width(word)))
  }

  lines
}

type Narrator {
  words: Words,
  so_far: Trip,
  rng: random.Rng,
  blanks: Blanks,
  said: List<Passage> = [],
  paragraphs: List<Text> = [],
}

// It starts by telling how we set off.
fn Narrator.new(words: Words, seed: u32) -> Narrator {
  var rng = random.stream(seed, 1)
  story_blanks = blanks.for_story(words, edit rng)
  so_far = Trip.new(one_per_item(item => words.things[item].facts))
  var narrator = Narrator { words, so_far, rng, blanks: story_blanks }
  narrator.say("packing")
  narrator.say("journey")
  narrator
}

// Tells those of the events that it hasn't yet.
fn Narrator.catch_up(edit self, events: [Event]) {
  told = @so_far.events.size
  if events.first_items(told) != @so_far.events { panic("what's been told stands") }
  for event in events[told..] { @narrate(event) }
}

fn Narrator.finish(edit self, trip: Trip) -> Story {
  @catch_up(trip.events)
  @take_stock()
  hero = hero_of(trip)
  @sign_off(hero)
  Story { title: title_for(@words.things[hero].noun), paragraphs: @paragraphs }
}

fn Narrator.narrate(edit self, event: Event) {
  match event {
    :scene(scene) => {
      is_needless =
        @so_far.events.any(earlier => earlier is :overlooked(job, _) and job == lacked_in(scene))
      @say("scene {scene.name}{if is_needless { " needlessly" } else { "" }}")
    }
    :solved(job, item) => {
      is_again = job is :prop_tent | :drape_tent and @so_far.tent == :fallen
      @say_about(item, "solved {job.name}{if is_again { " again" } else { "" }}")
    }
    :flopped(job, item) => {
      flaw = job.flaw(@so_far.things[item]) else panic("only a flawed thing flops")
      @say_about(item, "tried {job.name}")
      @say_about(item, "flaw {flaw_name(flaw)}")
    }
    :doubted(job, item) => {
      doubt = job.doubt(@so_far.things[item]) else panic("a thing is doubted for a reason")
      @say_about(item, "tried {job.name}")
      @say_about(item, "doubt {flaw_name(doubt)}")
    }
    :missed(_, item) => @say_about(item, "missed {@so_far.fate(item).name}")
    :overlooked(job, item) => {
      @say_about(
        item,
        if passages.has("overlooked {job.name}") { "overlooked {job.name}" } else { "overlooked" },
      )
    }
    :appeared(cameo, item) => @say_about(item, "appeared {cameo.name}")
    :lost(loss, item) => @say_about(item, "lost {loss.name}")
    :recovered(recovery, item) => @say_about(item, "recovered {recovery.name}")
    :pieces_saved(item) => @say_about(item, "pieces saved")
    :pieces_lost(item) => @say_about(item, "pieces lost")
  }

  if not @so_far.offer(event) { panic("the event was fair when it was plotted") }
}

// The job that a scene's usual passages may say we had nothing for.
table lacked_in(scene: Scene) -> Job? {
  :gull_stays     => :scare_gull
  :stays_cold     => :keep_warm
  :drifted_ashore => :paddle
  else            => none
}

fn flaw_name(flaw: Flaw) -> Text {
  match flaw {
    :lacks(property) => property.name
    :too_bendy => "too_bendy"
  }
}

// Says what came home, what didn't, and what else we had to show for the trip.
fn Narrator.take_stock(edit self) {
  kept = every_item().filter(item => @so_far.fate(item) == :at_hand)
  @blanks["survivors"] =
    blanks.in_a_list(kept.map(item => blanks.story_name(@words.things[item].noun)))
  has_pieces = every_item().any(item => @so_far.fate(item) == :broken)
  @say(if not kept.is_empty() { "home" } else if has_pieces { "home pieces" } else { "home empty" })
  for item in every_item() {
    if not kept.has(item) { @say_about(item, "ended {@so_far.fate(item).name}") }
  }

  if @so_far.has_scene(:no_supper) { @say("after hunger") }
  if @so_far.has_scene(:stays_cold) { @say("after cold") }
  if @so_far.has_scene(:gull_stays) { @say("after gull") }
}

fn Narrator.sign_off(edit self, hero: Item) {
  @say("moral")
  doubled = @words.things[hero].noun.doubled() else return @say_about(hero, "next year one")
  @blanks["doubled"] = doubled
  @say("next year")
}

fn Narrator.say_about(edit self, item: Item, cue: Str) {
  thing = @words.things[item]
  blanks.add_thing(edit @blanks, thing)
  for_creature = "{cue} creature"
  @say(if thing.facts.has(:creature) and passages.has(for_creature) { for_creature } else { cue })
}

// Adds one of the cue's passages, and repeats none until it has used them all.
fn Narrator.say(edit self, cue: Str) {
  choices = passages.get(cue) else panic("the script has every cue")
  fresh = choices.filter(choice => not @said.has(choice))
  passage = @rng.choice(fresh) else @rng.choice(choices) else panic("every cue has a passage")
  text = passage.fill(@blanks)
  if passage.opens_paragraph or @paragraphs.is_empty() {
    @paragraphs.push(text)
  } else {
    @paragraphs[@paragraphs.size - 1].add(" {text}")
  }

  @said.push(passage)
}
