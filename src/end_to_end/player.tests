// Plays the real program, for the tests in this folder and in src/main.tests.
import json
import server/scenarios { CommandResult, read_file, run_command }
import ../facts { Answer, Facts }
import ../main { on_machine }
import ../memory { Memory }
import ../reader
import ../spelling { capitalize }
import ../things

// What's typed, a line at a time.
pub type Lines = List<Text>

pub const enter = ""

// What's typed for each of the twelve words: the word, and then the replies to any questions about
// it. Those that a test leaves out are README.md's words, which the game knows.
pub data Replies {
  noun1: Lines = ["trombone"],
  adjective1: Lines = ["wobbly"],
  noun2: Lines = ["sausage"],
  verb1: Lines = ["sneeze"],
  noun3: Lines = ["bucket"],
  adjective2: Lines = ["orange"],
  noun4: Lines = ["scissors"],
  verb2: Lines = ["yodel"],
  noun5: Lines = ["pillow"],
  adjective3: Lines = ["grumpy"],
  noun6: Lines = ["jam"],
  verb3: Lines = ["hop"],
}

pub fn Replies.lines(self) -> Lines {
  @noun1
    + @adjective1
    + @noun2
    + @verb1
    + @noun3
    + @adjective2
    + @noun4
    + @verb2
    + @noun5
    + @adjective3
    + @noun6
    + @verb3
}

// The game knows these too. Their articles and endings are harder to get right.
pub const tricky_words = Replies {
  adjective1: ["big"],
  noun2: ["bucket"],
  verb1: ["swim"],
  noun3: ["geese"],
  adjective2: ["honest"],
  noun4: ["an egg"],
  noun5: ["sand"],
  adjective3: ["smelly"],
  noun6: ["Grandma"],
  verb3: ["cry"],
}

// Nothing here can be eaten, so any meal is the noun that a test puts first.
pub const inedible_words = Replies {
  ..tricky_words,
  noun2: ["pen"],
  noun3: ["sock"],
  noun4: ["comb"],
  noun5: ["leaf"],
  noun6: ["book"],
}

// A zorp is a new thing. It floats, is stiff and can't be eaten, and is long and loud.
pub const about_zorp: Lines = ["1", "n", "y", "n", "n", "1 4"]

pub const new_zorp: Lines = ["zorp"] + about_zorp

pub const usual_file = "home/.local/share/trombone/things.json"

// Nothing is ever saved here.
pub const empty_file = "empty.json"

// This has every form of noun, and both entries that an earlier version kept for one thing.
pub const earlier_memory = """
  \{"things": [
    \{"noun": \{"word": "zorps", "form": "several"}, "facts": \{"creature": "no", "edible": "no"}},
    \{"noun": \{"word": "zorp", "form": \{"countable": ["a", "zorps"]}}, "facts": \{"floats": "yes"}},
    \{"noun": \{"word": "gunk", "form": "stuff"}, "facts": \{"sticky": "yes", "bends": "unsure"}},
    \{"noun": \{"word": "Elvis", "form": "name"}, "facts": \{"creature": "yes", "loud": "yes"}},
    \{"noun": \{"word": "sun", "form": "only_one"}, "facts": \{"shiny": "yes", "floats": "no"}}
  ]}
  """

pub table typed_as(answer: Answer) -> Str {
  :yes    => "y"
  :no     => "n"
  :unsure => "?"
}

pub fn as_input(lines: Lines) -> Text { lines.map(line => "{line}\n").join("") }

// The input ends after these lines, so this also plays a game that's abandoned.
pub fn run(arguments: Str, lines: Lines = []) -> CommandResult {
  run_command(arguments, input: as_input(lines))
}

// Plays a whole game. Unless `memory` names a file, it has the usual one.
pub fn play(replies: Replies = Replies {}, story: Int = 1, memory: Str? = none) -> CommandResult {
  run("--story {story}{memory_option(memory)}", replies.lines())
}

pub table Kind | option: Str {
  noun         | "--teach"
  verb         | "--teach-verb"
  adjective    | "--teach-adjective"
}

// Runs a teaching option, and expects the lesson to be learned.
pub fn teach(word: Str, lines: Lines, kind: Kind = :noun, memory: Str? = none) -> CommandResult {
  result = run("{kind.option} \"{word}\"{memory_option(memory)}", lines)
  expect result.exit_code == 0
  result
}

pub fn memory_option(file: Str?) -> Text {
  if file is some(path) { " --memory {path}" } else { "" }
}

pub fn on_one_line(text: Str) -> Text { text.words().list().join(" ") }

// The title and the story, on one line. The title's underline is left out, since it's as long as
// the title.
pub fn story_in(result: CommandResult) -> Text {
  expect result.exit_code == 0 and result.stderr == ""
  (_, some(rest)) = result.stdout.cut_text("We Packed") else panic("there's no story")
  on_one_line("We Packed{rest.replace("=", "")}")
}

// The same, for a game in which nothing should have been asked or refused.
pub fn unasked_story_in(result: CommandResult) -> Text {
  expect question_count(result) == 0 and refusal_count(result) == 0
  story_in(result)
}

// The story, with another noun for one of its own.
pub fn retold(result: CommandResult, noun: Str, other: Str) -> Text {
  story_in(result).replace(noun, other).replace(capitalize(noun), capitalize(other))
}

// How many questions the game asked about things.
pub fn question_count(result: CommandResult) -> Int {
  result.stdout.count("not sure") + result.stdout.count("Which sounds right?")
}

// How many nouns the game wouldn't pack.
pub fn refusal_count(result: CommandResult) -> Int { result.stdout.count("We've had that one") }

pub fn shows_line(result: CommandResult, line: Str) -> Bool { result.stdout.lines().has(line) }

pub fn has_meal(result: CommandResult) -> Bool {
  reader.read(story_in(result), []).any(reading => reading.meaning == "ended eaten")
}

pub fn saved() -> Memory {
  json.decode<Memory>(read_file(usual_file) else panic("something was saved"))
}

pub fn familiar_facts(word: Str) -> Facts {
  things.look_up(word, [])?.entry.facts else panic("the word is familiar")
}

// What has to hold in every story is tried in stories 0 to 199.
pub const story_count = 200

pub fn for_each_story(check: fn(Int)) {
  on_machine(() => for number in 0..story_count { check(number) })
}
