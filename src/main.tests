// These tests run the real main on a simulated machine.
import server/scenarios {
  CommandResult, becomes_true, check_all_or_nothing, check_concurrent, main_host, read_file,
  run_command, start_command, write_file,
}
import ./end_to_end/player { for_each_story, story_count }
import ./script

const usual_file = "home/.local/share/trombone/things.json"

pub fn on_machine(scene: fn()) {
  scenarios.run(main, autostart: false, settings: ["HOME=home"], scene)
}

// Everything after the first noun, all of it familiar. A comma stands for the end of a line.
const other_words = "big,bucket,swim,geese,honest,an egg,yodel,sand,smelly,Grandma,cry"

// A zorp floats, is stiff and can't be eaten, and is long and loud.
const about_zorp = "1,n,y,n,n,1 4"

fn as_input(replies: Str) -> Text { replies.replace(",", "\n") + "\n" }

fn play_with(replies: Str, options: Str = "") -> CommandResult {
  run_command("--story 1 {options}".trim(), input: as_input(replies))
}

// The story alone, on one line.
fn story_in(result: CommandResult) -> Text {
  expect result.exit_code == 0 and result.stderr == ""
  (_, some(text)) = result.stdout.cut_text("We Packed") else panic("there's no story")
  text.words().list().join(" ")
}

fn question_count(result: CommandResult) -> Int {
  result.stdout.count("not sure") + result.stdout.count("Which sounds right?")
}

test "the story's article takes the place of a count or an owner" with scenarios {
  (typed, told) = each(
    ("three mice", "some mice"),
    ("Two dogs", "some dogs"),
    ("twelve socks", "some socks"),
    ("my two cats", "some cats"),
    ("one banana", "a banana"),
    ("his hat", "a hat"),
  )

  on_machine(() => {
    expect story_in(play_with("{typed},{other_words}")).contains(" {told}, a bucket")
  })
}

const last_words = "swim,geese,honest,egg,yodel,sand,smelly,Grandma,cry"

test "a new thing can't be packed twice, as its plural and then its singular" with scenarios {
  on_machine(() => {
    result = play_with("zorps,3,n,y,n,n,1,big,zorp,bucket,{last_words}")
    expect question_count(result) == 6 and result.stdout.count("We've had that one") == 1
    expect result.stdout.contains("Do the zorps float?")
    expect story_in(result).contains("some zorps, a bucket, some geese")

    // The singular may have been taught since.
    expect run_command("--teach zorp", input: as_input(about_zorp)).exit_code == 0
    for twice in ["zorp,big,zorps", "zorps,big,zorp"] {
      expect story_in(play_with("{twice},bucket,{last_words}")).contains(", a bucket, some geese")
    }
  })
}

test "a thing is refused if its corrected plural was packed" with scenarios {
  on_machine(() => {
    input = as_input("zorpen,3,n,y,n,n,1,big,zorp")
      + "a zorp, two zorpen\n"
      + as_input("bucket,{last_words}")
    expect story_in(run_command("--story 1", input)).contains("some zorpen, a bucket, some geese")
  })
}

test "input that ends early is reported" with scenarios {
  on_machine(() => {
    result = play_with("trombone,big")
    expect result.exit_code == 1 and not result.stdout.contains("We Packed")
    expect result.stderr == "trombone: the input ended before the questions did\n"
    expect run_command("--story many").exit_code == 2
  })
}

test "every teaching option exits in the same way" with scenarios {
  (option, replies) = each(("--teach", about_zorp), ("--teach-verb", ""), ("--teach-adjective", ""))
  input = as_input(replies)
  on_machine(() => {
    expect run_command("{option} zorp").exit_code == 1
    expect run_command("{option} ?", input).exit_code == 2
    expect run_command("{option} zorp --memory nowhere/things.json", input).exit_code == 3
    expect read_file(usual_file) is none

    write_file("damaged.json", "[")
    refused = run_command("{option} zorp --memory damaged.json", input)
    expect refused.exit_code == 2 and refused.stdout == "" and read_file("damaged.json") == "["

    lesson = run_command("{option} zorp", input)
    expect lesson.exit_code == 0 and lesson.stdout.ends_with("I'll remember that.\n")
  })
}

test "two teaching options together are refused" with scenarios {
  options = each(
    "--teach kayak --teach-verb kayak",
    "--teach kayak --teach-adjective kayak",
    "--teach-adjective kayak --teach-verb kayak",
    "--teach kayak --teach-verb kayak --teach-adjective kayak",
  )

  on_machine(() => {
    result = run_command(options, input: as_input(",{about_zorp}"))
    expect result.exit_code == 2 and result.stdout == "" and read_file(usual_file) is none
  })
}

test "--choose is refused with a teaching option" with scenarios {
  option = each("--teach", "--teach-verb", "--teach-adjective")
  on_machine(() => {
    result = run_command("--choose {option} kayak", input: as_input(",n,y,n,n,"))
    expect result.exit_code == 2 and result.stdout == "" and result.stderr.contains("--choose")
    expect read_file(usual_file) is none
  })
}

// Each story number has a memory of its own, which starts empty.
fn play_story(number: Int, replies: Str) -> CommandResult {
  run_command("--story {number} --memory {number}.json", input: as_input(replies))
}

// The title's underline is left out, since it's as long as the title.
fn titled_story_in(result: CommandResult) -> Text { story_in(result).replace("=", "") }

// The usual words, with these replies in place of the trombone and the sausage.
fn with_nouns(first: Str, second: Str = "sausage") -> Text {
  "{first},wobbly,{second},sneeze,bucket,orange,scissors,yodel,pillow,grumpy,jam,hop"
}

// The title and the story of a game in which nothing is asked or refused.
fn told_unasked(number: Int, words: Str, memory: Str = usual_file) -> Text {
  result = run_command("--story {number} --memory {memory}", input: as_input(words))
  expect question_count(result) == 0 and not result.stdout.contains("We've had that one")
  titled_story_in(result)
}

// What the game showed beside the * of each question about wording.
fn marked_wordings(result: CommandResult) -> List<Text> {
  result.stdout.lines().filter(line => line.starts_with("  * ")).map(line => Text(line[7..]))
}

test "a three eyed fish has the story of a three-eyed fish" with scenarios {
  set_time_limit(120s)
  for_each_story(number => {
    spaced = play_story(number, with_nouns("a three eyed fish,,like a fish"))
    expect marked_wordings(spaced) == ["a three eyed fish, two three eyed fish"]

    // The title gives each of its words a capital.
    hyphened = play_story(number, with_nouns("a three-eyed fish,,like a fish"))
    expect titled_story_in(spaced)
      == titled_story_in(hyphened)
        .replace("three-eyed", "three eyed")
        .replace("Three-eyed", "Three Eyed")
  })
}

test "a number after a or an is in the marked wording" with scenarios {
  typed = each("a six sided dice", "a ten foot cactus", "a 52 seater bus", "an 8 legged octopus")
  on_machine(() => {
    expect marked_wordings(play_with(typed)) is [marked] and marked.starts_with("{typed}, two ")
  })
}

test "two octopuses with different numbers of heads are two things" with scenarios {
  set_time_limit(120s)
  words =
    with_nouns("a two headed octopus,,like an octopus", "a ten headed octopus,,like an octopus")
  for_each_story(number => {
    result = play_story(number, words)
    expect result.stdout.count("That's a new one on me!") == 2
    expect story_in(result).contains(" a two headed octopus, a ten headed octopus, ")
  })
}

test "a spare tent is refused after a tent, with no questions, and a tent after a spare tent"
    with scenarios {
  set_time_limit(120s)
  word = each("tent", "rock")
  for_each_story(number => {
    refused = play_story(number, with_nouns(word, "spare {word},sausage"))
    expect refused.stdout.count("We've had that one") == 1 and question_count(refused) == 0
    expect read_file("{number}.json") is none
    expect titled_story_in(refused) == told_unasked(number, with_nouns(word))

    reversed = play_story(number, with_nouns("spare {word},,like a bucket", "{word},sausage"))
    expect reversed.stdout.count("We've had that one") == 1
    expect titled_story_in(reversed)
      == told_unasked(number, with_nouns("spare {word}"), "{number}.json")
  })
}

test "a thing whose wording makes it the spare tent is refused before any more questions"
    with scenarios {
  on_machine(() => {
    result = play_with(with_nouns("tent", "Spare Tent,1,sausage"))
    expect result.stdout.count("We've had that one") == 1 and question_count(result) == 1
    expect story_in(result).contains(" a tent, a sausage, ") and read_file(usual_file) is none
  })
}

// What the story calls each thing, as the first question lists them, in a game that starts with
// these two nouns. A new one gets this wording, and a sausage takes the place of one that's
// refused.
fn called(first: Str, second: Str, wording: Int, memory: Str) -> List<Text> {
  game = start_command("--choose --story 1 --memory {memory}")
  var words = with_nouns(first, second).split(',').list().reversed(), read = 0
  loop {
    expect becomes_true(1s, () => game.stdout().size > read)
    shown = game.stdout()[read..]
    read += shown.size
    if shown.contains("let me pick:") {
      game.type_text("\n".repeat(20))
      expect game.wait_for_exit(1s) == 0
      return shown.lines()
        .filter(line => line.starts_with("    "))
        .map(line => line[7..].lower_ascii())
    }

    reply = if shown.contains("Which sounds right?") {
      "{wording}"
    } else if shown.contains("type what it's like") {
      "like a pen"
    } else if shown.contains("We've had that one") {
      "sausage"
    } else {
      Text(words.pop() else panic("there are twelve words"))
    }

    game.type_text("{reply}\n")
  }
}

// Every word that follows a "the" in the script, and two other things that it has.
fn scenery() -> List<Text> {
  var found = Set.of([Text("wave"), "spare room"])
  for passage in script.passages.values().flat_map(group => copy group) {
    words =
      passage.text.lower_ascii().words().map(word => Text(word.trim_chars(ascii_set(`.,!?"`))))
    for at in 1..words.size {
      if words[at - 1] == "the" and not words[at].has('{') { found.add(words[at]) }
    }
  }

  found.keys()
}

test "no two packed things are called by the same words, whatever the script has one of"
    with scenarios {
  set_time_limit(120s)
  (wording, is_spare_first) = (each(1, 3, 4, 5), each(false, true))
  on_machine(
    () => for at, word in scenery() {
      // The second game knows what the first was taught.
      for spare in ["spare {word}", "Spare {word}"] {
        (first, second) = if is_spare_first { (spare, word) } else { (word, spare) }
        names = called(first, second, wording, "{at}.json")
        expect names.size == 6 and Set.of(names).size == 6
      }
    }
  )
}

// These lines can't go through as_input, since one has a comma.
fn play_with_line(number: Int, line: Str, rest: Str) -> CommandResult {
  run_command("--story {number}", input: as_input("trombone,wobbly") + "{line}\n" + as_input(rest))
}

test "however many sausages we give, they're some sausages" with scenarios {
  set_time_limit(120s)
  count = each("one hundred", "1,000", "one hundred and one", "a hundred", "a dozen", "a 100")
  rest = "sneeze,bucket,orange,scissors,yodel,pillow,grumpy,jam,hop"
  on_machine(() => {
    for number in 0..story_count {
      expect play_with_line(number, "{count} sausages", rest)
        == play_with_line(number, "sausages", rest)
    }

    twice = play_with_line(1, "{count} sausages", rest.replace("bucket", "sausage,bucket"))
    expect twice.stdout.count("We've had that one") == 1
    expect story_in(twice).contains(" some sausages, a bucket, ")
    expect marked_wordings(play_with("one man band")) == ["a one man band, two one man bands"]
  })
}
