// These tests run the real main on a simulated machine.
import server/scenarios {
  CommandResult, becomes_true, check_all_or_nothing, check_concurrent, main_host, read_file,
  run_command, start_command, write_file,
}
import ./end_to_end/player { for_each_story, story_count }
import ./facts { Answer, Facts, Property }
import ./nouns
import ./packing
import ./reader
import ./script
import ./spelling
import ./things

const usual_file = "home/.local/share/trombone/things.json"

pub fn on_machine(scene: fn()) {
  scenarios.run(main, autostart: false, settings: ["HOME=home"], scene)
}

// Everything after the first noun, all of it familiar. A comma stands for the end of a line.
const other_words = "big,bucket,swim,geese,honest,an egg,yodel,sand,smelly,Grandma,cry"

// A zorp floats, is stiff and can't be eaten, and is long and loud.
const about_zorp = "1,n,y,n,n,1 4"

fn as_input(replies: Str) -> Text { replies.replace(",", "\n") + "\n" }

fn play_with(replies: Str, options: Str = "") -> CommandResult {
  run_command("--story 1 {options}".trim(), input: as_input(replies))
}

// The story alone, on one line.
fn story_in(result: CommandResult) -> Text {
  expect result.exit_code == 0 and result.stderr == ""
  (_, some(text)) = result.stdout.cut_text("We Packed") else panic("there's no story")
  text.words().list().join(" ")
}

fn question_count(result: CommandResult) -> Int {
  result.stdout.count("not sure") + result.stdout.count("Which sounds right?")
}

test "the story's article takes the place of a count or an owner" with scenarios {
  (typed, told) = each(
    ("three mice", "some mice"),
    ("Two dogs", "some dogs"),
    ("twelve socks", "some socks"),
    ("my two cats", "some cats"),
    ("one banana", "a banana"),
    ("his hat", "a hat"),
  )

  on_machine(() => {
    expect story_in(play_with("{typed},{other_words}")).contains(" {told}, a bucket")
  })
}

data SavedMemory { things: List<things.Thing> }

SavedMemory is json.Json

const last_words = "swim,geese,honest,egg,yodel,sand,smelly,Grandma,cry"

test "a new thing can't be packed twice, as its plural and then its singular" with scenarios {
  on_machine(() => {
    result = play_with("zorps,3,n,y,n,n,1,big,zorp,bucket,{last_words}")
    expect question_count(result) == 6 and result.stdout.count("We've had that one") == 1
    expect result.stdout.contains("Do the zorps float?")
    expect story_in(result).contains("some zorps, a bucket, some geese")

    // The singular may have been taught since.
    expect run_command("--teach zorp", input: as_input(about_zorp)).exit_code == 0
    for twice in ["zorp,big,zorps", "zorps,big,zorp"] {
      expect story_in(play_with("{twice},bucket,{last_words}")).contains(", a bucket, some geese")
    }
  })
}

test "a thing is refused if its corrected plural was packed" with scenarios {
  on_machine(() => {
    input = as_input("zorpen,3,n,y,n,n,1,big,zorp")
      + "a zorp, two zorpen\n"
      + as_input("bucket,{last_words}")
    expect story_in(run_command("--story 1", input)).contains("some zorpen, a bucket, some geese")
  })
}

test "glasses aren't the same thing as a glass" with scenarios {
  on_machine(() => {
    text = story_in(play_with("glasses,big,glass,{about_zorp},{last_words}"))
    expect text.contains("some glasses, a glass, some geese")
  })
}

test "a name isn't the plural of anything" with scenarios {
  on_machine(() => {
    result = play_with("Jaws,,y,y,n,1,big,jaw,{about_zorp},{last_words}")
    expect question_count(result) == 11 and story_in(result).contains("Jaws, a jaw, some geese")
    expect question_count(play_with("Jaws,big,jaw,{last_words}")) == 0
  })
}

test "input that ends early is reported" with scenarios {
  on_machine(() => {
    result = play_with("trombone,big")
    expect result.exit_code == 1 and not result.stdout.contains("We Packed")
    expect result.stderr == "trombone: the input ended before the questions did\n"
    expect run_command("--story many").exit_code == 2
  })
}

test "a thing that was taught as a plural isn't asked about again as a singular" with scenarios {
  on_machine(() => {
    expect play_with("zorps,3,n,y,n,n,1,{other_words}").exit_code == 0
    singular = play_with("zorp,1,{other_words}")
    expect not singular.stdout.contains("Does the zorp float?")
    expect story_in(singular).contains("a zorp, a bucket")
  })
}

// None of the other things can be eaten.
const inedible_words = "big,pen,swim,sock,honest,comb,yodel,leaf,smelly,book,cry"

fn has_meal(result: CommandResult) -> Bool {
  reader.read(story_in(result), []).any(reading => reading.meaning == "ended eaten")
}

test "a correction reaches a plural that was taught first" with scenarios {
  on_machine(() => {
    expect has_meal(play_with("zorps,3,n,y,n,y,,{inedible_words}"))
    expect run_command("--teach zorp", input: as_input(about_zorp)).exit_code == 0
    expect not has_meal(play_with("zorps,{inedible_words}"))
  })
}

test "a correction reaches the game's own plural" with scenarios {
  on_machine(() => {
    input = "a cactus, two cactuses\n" + as_input("n,y,n,y,")
    expect run_command("--teach cactus", input).exit_code == 0
    expect has_meal(play_with("cacti,{inedible_words}"))
  })
}

// The game knows that a cactus can't be eaten, and has never heard of a zorp.
table Subject | plural: Str | wording: Str {
  zorp        | "zorps"     | ""
  cactus      | "cacti"     | "a cactus, two cactuses"
}

// A game, or else a run with --teach. `is_edible` is what the family says if it's asked.
data Visit { subject: Subject, is_plural: Bool, is_lesson: Bool, is_edible: Bool }

type Visits = List<Visit> where it.size <= 5

fn check_visits(visits: [Visit]) {
  var edible = Map.of_pairs([(Subject.cactus, false)])
  on_machine(
    () => for visit in visits {
      word = if visit.is_plural { visit.subject.plural } else { visit.subject.name }
      is_asked = visit.is_lesson or not edible.has(visit.subject)
      answers = if is_asked { "n,y,n,{if visit.is_edible { "y" } else { "n" }},," } else { "" }
      if is_asked { edible[visit.subject] = visit.is_edible }
      if visit.is_lesson {
        input = "{visit.subject.wording}\n" + as_input(answers)
        expect run_command("--teach {word}", input).exit_code == 0
      } else {
        // The empty line takes the usual wording, and does no harm if that isn't asked about.
        result = play_with("{word},,{answers}{inedible_words}")
        expect result.stdout.contains("Can you eat") == is_asked
        expect edible.get(visit.subject) == has_meal(result)
      }
    }
  )
}

test "a thing is asked about once, and the last answer holds for one of it or several" (
  visits: Visits,
) with scenarios {
  check_visits(visits)
}

test "answers hold whether the singular or the plural is given first" with scenarios {
  subject = each(Subject.all)
  check_visits([
    Visit { subject, is_plural: each(true, false), is_lesson: false, is_edible: false },
    Visit { subject, is_plural: each(true, false), is_lesson: each(true, false), is_edible: true },
    Visit { subject, is_plural: true, is_lesson: false, is_edible: false },
    Visit { subject, is_plural: false, is_lesson: false, is_edible: false },
  ])
}

// This has every form of noun, and both entries that an earlier version kept for one thing.
const saved_sample = """
  \{"things": [
    \{"noun": \{"word": "zorps", "form": "several"}, "facts": \{"creature": "no", "edible": "no"}},
    \{"noun": \{"word": "zorp", "form": \{"countable": ["a", "zorps"]}}, "facts": \{"floats": "yes"}},
    \{"noun": \{"word": "gunk", "form": "stuff"}, "facts": \{"sticky": "yes", "bends": "unsure"}},
    \{"noun": \{"word": "Elvis", "form": "name"}, "facts": \{"creature": "yes", "loud": "yes"}},
    \{"noun": \{"word": "sun", "form": "only_one"}, "facts": \{"shiny": "yes", "floats": "no"}}
  ]}
  """

test "a thing that was taken for a name can be put right" with scenarios {
  on_machine(() => {
    expect story_in(play_with("Zorp,,n,y,n,n,1,{other_words}")).contains(" Zorp, a bucket")
    input = "a zorp, two zorps\n" + as_input("n,y,n,n,1")
    expect run_command("--teach zorp", input).exit_code == 0
    expect story_in(play_with("zorp,{other_words}")).contains(" a zorp, a bucket")
  })
}

const usual_words =
  "trombone,wobbly,sausage,sneeze,bucket,orange,scissors,yodel,pillow,grumpy,jam,hop"

fn shows_line(result: CommandResult, line: Str) -> Bool { result.stdout.lines().has(line) }

test "every teaching option exits in the same way" with scenarios {
  (option, replies) = each(("--teach", about_zorp), ("--teach-verb", ""), ("--teach-adjective", ""))
  input = as_input(replies)
  on_machine(() => {
    expect run_command("{option} zorp").exit_code == 1
    expect run_command("{option} ?", input).exit_code == 2
    expect run_command("{option} zorp --memory nowhere/things.json", input).exit_code == 3
    expect read_file(usual_file) is none

    write_file("damaged.json", "[")
    refused = run_command("{option} zorp --memory damaged.json", input)
    expect refused.exit_code == 2 and refused.stdout == "" and read_file("damaged.json") == "["

    lesson = run_command("{option} zorp", input)
    expect lesson.exit_code == 0 and lesson.stdout.ends_with("I'll remember that.\n")
  })
}

test "two teaching options together are refused" with scenarios {
  options = each(
    "--teach kayak --teach-verb kayak",
    "--teach kayak --teach-adjective kayak",
    "--teach-adjective kayak --teach-verb kayak",
    "--teach kayak --teach-verb kayak --teach-adjective kayak",
  )

  on_machine(() => {
    result = run_command(options, input: as_input(",{about_zorp}"))
    expect result.exit_code == 2 and result.stdout == "" and read_file(usual_file) is none
  })
}

test "--choose is refused with a teaching option" with scenarios {
  option = each("--teach", "--teach-verb", "--teach-adjective")
  on_machine(() => {
    result = run_command("--choose {option} kayak", input: as_input(",n,y,n,n,"))
    expect result.exit_code == 2 and result.stdout == "" and result.stderr.contains("--choose")
    expect read_file(usual_file) is none
  })
}

fn saved_things(file: Str = usual_file) -> List<things.Thing> {
  json.decode<SavedMemory>(read_file(file) else panic("something was saved")).things
}

fn familiar_facts(word: Str) -> Facts {
  things.look_up(word, [])?.entry.facts else panic("the word is familiar")
}

// Presses Enter at the question about wording.
fn teach(word: Str, replies: Str) -> CommandResult {
  run_command("--teach {word}", input: as_input(",{replies}"))
}

// Each story number has a memory of its own, which starts empty.
fn play_story(number: Int, replies: Str) -> CommandResult {
  run_command("--story {number} --memory {number}.json", input: as_input(replies))
}

// The title and the story that these words give, with another noun for one of theirs.
fn retold(number: Int, words: Str, noun: Str, other: Str) -> Text {
  titled_story_in(run_command("--story {number}", input: as_input(words)))
    .replace(noun, other)
    .replace(spelling.capitalize(noun), spelling.capitalize(other))
}

// The title's underline is left out, since it's as long as the title.
fn titled_story_in(result: CommandResult) -> Text { story_in(result).replace("=", "") }

// Picks the fourth wording, which is the name.
fn teach_name(word: Str, replies: Str) -> CommandResult {
  lesson = run_command("--teach {word}", input: as_input("4,{replies}"))
  expect lesson.exit_code == 0
  lesson
}

// The usual words, with these replies in place of the trombone and the sausage.
fn with_nouns(first: Str, second: Str = "sausage") -> Text {
  "{first},wobbly,{second},sneeze,bucket,orange,scissors,yodel,pillow,grumpy,jam,hop"
}

// The title and the story of a game in which nothing is asked or refused.
fn told_unasked(number: Int, words: Str, memory: Str = usual_file) -> Text {
  result = run_command("--story {number} --memory {memory}", input: as_input(words))
  expect question_count(result) == 0 and not result.stdout.contains("We've had that one")
  titled_story_in(result)
}

// Nothing is ever saved here.
const empty_memory = "empty.json"

test "our cat Socks is a name, and a sock is still a sock" with scenarios {
  set_time_limit(120s)
  on_machine(() => {
    expect shows_line(teach_name("Socks", "like a cat"), "    4  Socks (a name)")
    _ = teach_name("Rex", "like a cat")
    for number in 0..story_count {
      expect told_unasked(number, with_nouns("Socks"))
        == told_unasked(number, with_nouns("Rex")).replace("Rex", "Socks")

      for words in ["a sock", "socks", "my socks"].map(typed => with_nouns(typed)) {
        expect told_unasked(number, words) == told_unasked(number, words, empty_memory)
      }

      expect told_unasked(number, with_nouns("Socks", "socks")).contains(" Socks, some socks, ")
    }
  })
}

test "Jaws and a jaw are two things, whichever is taught first" with scenarios {
  set_time_limit(120s)
  is_name_first = each(false, true)
  on_machine(() => {
    expect teach("jaw --memory jaw.json", "like a fork").exit_code == 0
    if is_name_first { _ = teach_name("Jaws", "like a shark") }
    expect teach("jaw", "like a fork").exit_code == 0
    if not is_name_first { _ = teach_name("Jaws", "like a shark") }
    for number in 0..story_count {
      expect told_unasked(number, with_nouns("Jaws", "a jaw")).contains(" Jaws, a jaw, ")
      expect told_unasked(number, with_nouns("a jaw"))
        == told_unasked(number, with_nouns("a jaw"), "jaw.json")
    }
  })
}

test "a name leaves a thing that we've only ever given in the plural" with scenarios {
  on_machine(() => {
    expect teach("mittens", "like a glove").exit_code == 0
    before = told_unasked(1, with_nouns("mittens"))
    _ = teach_name("Mittens", "like a cat")
    expect told_unasked(1, with_nouns("mittens")) == before
    expect told_unasked(1, with_nouns("Mittens", "mittens")).contains(" Mittens, some mittens, ")

    cat = told_unasked(1, with_nouns("Mittens"))
    for (word, wording) in [("mittens", 2), ("mittens", 3), ("mitten", 1)] {
      expect run_command("--teach {word}", input: as_input("{wording},like a brick")).exit_code == 0
      expect told_unasked(1, with_nouns("Mittens")) == cat
    }
  })
}

test "a plural that was taken for a name can be put right" with scenarios {
  on_machine(() => {
    expect story_in(play_with("Maracas,,like a drum,{other_words}")).contains(" Maracas, a bucket")
    expect run_command("--teach Maracas", input: as_input("3,like a drum")).exit_code == 0
    expect story_in(play_with("Maracas,{other_words}")).contains(" some Maracas, a bucket")
  })
}

test "a name that's spelled like a known thing's own word is that thing" with scenarios {
  (name, typed) = each(("Cookie", "cookie"), ("Glasses", "glasses"), ("Jaw", "jaw"))
  on_machine(() => {
    for word in ["jaw", "glass"] { expect teach(word, "like a fork").exit_code == 0 }
    _ = teach_name(name, "like a dog")
    expect told_unasked(1, with_nouns(typed)) == told_unasked(1, with_nouns(name))
    expect told_unasked(1, with_nouns(typed)).contains(" {name}, a sausage")
  })
}

// Things whose plurals could be names, and some of which share one.
table Namesake | plural: Str {
  sock         | "socks"
  goose        | "geese"
  jaw          | "jaws"
  pixie        | "pixies"
  pixy         | "pixies"
  leaf         | "leaves"
  leave        | "leaves"
}

// A run with --teach, about the thing or about somebody who's named after its plural. It types the
// thing's plural if it may and that means the thing, and spells a name without its capital.
data Introduction { namesake: Namesake, is_name: Bool, is_lower_plural: Bool }

type Introductions = List<Introduction> where it.size <= 6

// What each lesson in turn says that its thing is like.
const likenesses = ["trombone", "brick", "cat", "boat", "torch", "cake"]

// Checks the whole story that we get by packing this, or else that the game asks about it.
fn expect_meaning(typed: Str, meant: things.Thing?) {
  thing = meant else {
    expect play_with(typed).stdout.contains("That's a new one on me!")
    return
  }

  var packed = packing.familiar_things(["pen", "pen", "hat", "comb", "key", "book"])
  packed[0] = thing
  result = play_with("{typed},big,pen,swim,hat,honest,comb,yodel,key,smelly,book,cry")
  expect question_count(result) == 0
  expect result.stdout.contains(story.tell(packing.words_with(packed), 1).lines().join("\n"))

  expect teach("zorp", "like {typed}").exit_code == 0
  expect saved_things().first_where(saved => saved.key() == "zorp")?.facts == thing.facts
}

// A Map keeps the order in which its keys were first added.
fn first_with(plural: Str, known: Map<Namesake, Facts>) -> Namesake? {
  known.keys().first_where(namesake => namesake.plural == plural)
}

fn check_introductions(lessons: [Introduction]) {
  var known =
    Map.of([Namesake.sock, :goose, :leaf], listed => (listed, familiar_facts(listed.name)))
  var names = Map<Text, Facts>()
  on_machine(() => {
    for turn, lesson in lessons {
      plural = lesson.namesake.plural
      name = spelling.capitalize(plural)
      like = "like {likenesses[turn]}"
      if lesson.is_name {
        offer = teach_name(if lesson.is_lower_plural { plural } else { name }, like)
        expect offer.stdout.contains(" 4  {name} (a name)")
        names[plural] = familiar_facts(likenesses[turn])
      } else {
        is_plural = lesson.is_lower_plural and first_with(plural, known) == lesson.namesake
        expect teach(if is_plural { plural } else { lesson.namesake.name }, like).exit_code == 0
        known[lesson.namesake] = familiar_facts(likenesses[turn])
      }
    }

    for namesake in Namesake.all {
      plural = namesake.plural
      name = spelling.capitalize(plural)
      one = known.get(namesake)
        .map(facts => things.Thing { noun: nouns.countable(namesake.name), facts })
      several = first_with(plural, known)
        .map(first => known[first])
        .map(facts => things.Thing { noun: nouns.Noun { word: plural, form: :several }, facts })
      somebody = names.get(plural)
        .map(facts => things.Thing { noun: nouns.Noun { word: name, form: :name }, facts })
      expect_meaning("a {namesake.name}", one)
      expect_meaning(name, somebody else several)
      for typed in [Text(plural), plural.upper_ascii(), "my {name}"] {
        expect_meaning(typed, several else somebody)
      }
    }
  })
}

test "each way of giving a thing means what we last taught of that thing, and of no other" (
  lessons: Introductions,
) with scenarios {
  set_time_limit(120s)
  check_introductions(lessons)
}

// What the game showed beside the * of each question about wording.
fn marked_wordings(result: CommandResult) -> List<Text> {
  result.stdout.lines().filter(line => line.starts_with("  * ")).map(line => Text(line[7..]))
}

test "a three eyed fish has the story of a three-eyed fish" with scenarios {
  set_time_limit(120s)
  for_each_story(number => {
    spaced = play_story(number, with_nouns("a three eyed fish,,like a fish"))
    expect marked_wordings(spaced) == ["a three eyed fish, two three eyed fish"]

    // The title gives each of its words a capital.
    hyphened = play_story(number, with_nouns("a three-eyed fish,,like a fish"))
    expect titled_story_in(spaced)
      == titled_story_in(hyphened)
        .replace("three-eyed", "three eyed")
        .replace("Three-eyed", "Three Eyed")
  })
}

test "a number after a or an is in the marked wording" with scenarios {
  typed = each("a six sided dice", "a ten foot cactus", "a 52 seater bus", "an 8 legged octopus")
  on_machine(() => {
    expect marked_wordings(play_with(typed)) is [marked] and marked.starts_with("{typed}, two ")
  })
}

test "two octopuses with different numbers of heads are two things" with scenarios {
  set_time_limit(120s)
  words =
    with_nouns("a two headed octopus,,like an octopus", "a ten headed octopus,,like an octopus")
  for_each_story(number => {
    result = play_story(number, words)
    expect result.stdout.count("That's a new one on me!") == 2
    expect story_in(result).contains(" a two headed octopus, a ten headed octopus, ")
  })
}

test "a potatoe and a leave don't take the plurals of a potato and a leaf" with scenarios {
  set_time_limit(120s)
  on_machine(() => {
    expect teach("potatoe", "like a rock").exit_code == 0
    expect teach("leave", "like a brick").exit_code == 0
    for number in 0..story_count {
      for words in [with_nouns("trombone", "potatoes"), usual_words.replace("bucket", "leaves")] {
        expect told_unasked(number, words) == told_unasked(number, words, empty_memory)
      }

      expect told_unasked(number, with_nouns("a potatoe", "potato"))
        .contains(" a potatoe, a potato, ")
    }

    twice = play_with(with_nouns("potatoes", "potato,sausage"))
    expect twice.stdout.count("We've had that one") == 1
    expect story_in(twice).contains(" some potatoes, a sausage, ")
  })
}

test "brownies stay with the brownie when it's taught afresh" with scenarios {
  set_time_limit(120s)
  on_machine(() => {
    for (word, other) in [("brownie", "cake"), ("browny", "brick"), ("brownie", "biscuit")] {
      expect teach(word, "like a {other}").exit_code == 0
    }

    for number in 0..story_count {
      expect told_unasked(number, with_nouns("trombone", "brownies"))
        == retold(number, with_nouns("trombone", "biscuits"), "biscuits", "brownies")
    }
  })
}

test "the game's own plural comes first in a memory file from an earlier game" with scenarios {
  words = with_nouns("leaves")
  on_machine(() => {
    write_file(
      usual_file,
      `{"things": [{"noun": {"word": "leave", "form": {"countable": ["a", "leaves"]}}, "facts": {}}]}`,
    )
    expect told_unasked(1, words) == told_unasked(1, words, empty_memory)
  })
}

test "a plural that was taught before its singular isn't taken by a third word" with scenarios {
  is_from_old_file = each(false, true)
  on_machine(() => {
    if is_from_old_file {
      write_file(usual_file, saved_sample)
    } else {
      expect teach("zorps", "like a cake").exit_code == 0
    }

    before = told_unasked(1, with_nouns("zorps"))
    first = if is_from_old_file { "zorp" } else { "zorp," }
    game = run_command(
      "--story 1",
      input: as_input("{first},big,zorpe")
        + "a zorpe, two zorps\n"
        + as_input("like a brick,{last_words}"),
    )
    expect game.stdout.contains("Is the zorpe a person or an animal?")
    expect story_in(game).contains(" a zorp, a zorpe, ")
    expect told_unasked(1, with_nouns("zorps")) == before
  })
}

test "a spare tent is refused after a tent, with no questions, and a tent after a spare tent"
    with scenarios {
  set_time_limit(120s)
  word = each("tent", "rock")
  for_each_story(number => {
    refused = play_story(number, with_nouns(word, "spare {word},sausage"))
    expect refused.stdout.count("We've had that one") == 1 and question_count(refused) == 0
    expect read_file("{number}.json") is none
    expect titled_story_in(refused) == told_unasked(number, with_nouns(word))

    reversed = play_story(number, with_nouns("spare {word},,like a bucket", "{word},sausage"))
    expect reversed.stdout.count("We've had that one") == 1
    expect titled_story_in(reversed)
      == told_unasked(number, with_nouns("spare {word}"), "{number}.json")
  })
}

test "a thing whose wording makes it the spare tent is refused before any more questions"
    with scenarios {
  on_machine(() => {
    result = play_with(with_nouns("tent", "Spare Tent,1,sausage"))
    expect result.stdout.count("We've had that one") == 1 and question_count(result) == 1
    expect story_in(result).contains(" a tent, a sausage, ") and read_file(usual_file) is none
  })
}

// What the story calls each thing, as the first question lists them, in a game that starts with
// these two nouns. A new one gets this wording, and a sausage takes the place of one that's
// refused.
fn called(first: Str, second: Str, wording: Int, memory: Str) -> List<Text> {
  game = start_command("--choose --story 1 --memory {memory}")
  var words = with_nouns(first, second).split(',').list().reversed(), read = 0
  loop {
    expect becomes_true(1s, () => game.stdout().size > read)
    shown = game.stdout()[read..]
    read += shown.size
    if shown.contains("let me pick:") {
      game.type_text("\n".repeat(20))
      expect game.wait_for_exit(1s) == 0
      return shown.lines()
        .filter(line => line.starts_with("    "))
        .map(line => line[7..].lower_ascii())
    }

    reply = if shown.contains("Which sounds right?") {
      "{wording}"
    } else if shown.contains("type what it's like") {
      "like a pen"
    } else if shown.contains("We've had that one") {
      "sausage"
    } else {
      Text(words.pop() else panic("there are twelve words"))
    }

    game.type_text("{reply}\n")
  }
}

// Every word that follows a "the" in the script, and two other things that it has.
fn scenery() -> List<Text> {
  var found = Set.of([Text("wave"), "spare room"])
  for passage in script.passages.values().flat_map(group => copy group) {
    words =
      passage.text.lower_ascii().words().map(word => Text(word.trim_chars(ascii_set(`.,!?"`))))
    for at in 1..words.size {
      if words[at - 1] == "the" and not words[at].has('{') { found.add(words[at]) }
    }
  }

  found.keys()
}

test "no two packed things are called by the same words, whatever the script has one of"
    with scenarios {
  set_time_limit(120s)
  (wording, is_spare_first) = (each(1, 3, 4, 5), each(false, true))
  on_machine(
    () => for at, word in scenery() {
      // The second game knows what the first was taught.
      for spare in ["spare {word}", "Spare {word}"] {
        (first, second) = if is_spare_first { (spare, word) } else { (word, spare) }
        names = called(first, second, wording, "{at}.json")
        expect names.size == 6 and Set.of(names).size == 6
      }
    }
  )
}

// These lines can't go through as_input, since one has a comma.
fn play_with_line(number: Int, line: Str, rest: Str) -> CommandResult {
  run_command("--story {number}", input: as_input("trombone,wobbly") + "{line}\n" + as_input(rest))
}

test "however many sausages we give, they're some sausages" with scenarios {
  set_time_limit(120s)
  count = each("one hundred", "1,000", "one hundred and one", "a hundred", "a dozen", "a 100")
  rest = "sneeze,bucket,orange,scissors,yodel,pillow,grumpy,jam,hop"
  on_machine(() => {
    for number in 0..story_count {
      expect play_with_line(number, "{count} sausages", rest)
        == play_with_line(number, "sausages", rest)
    }

    twice = play_with_line(1, "{count} sausages", rest.replace("bucket", "sausage,bucket"))
    expect twice.stdout.count("We've had that one") == 1
    expect story_in(twice).contains(" some sausages, a bucket, ")
    expect marked_wordings(play_with("one man band")) == ["a one man band, two one man bands"]
  })
}
