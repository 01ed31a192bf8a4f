// We Packed a Trombone: asks a family for words, and tells the camping trip that they lead to.
import cli
import io
import json
import settings
import ./asking
import ./blanks { Words }
import ./interview
import ./memory { Lesson }
import ./menus
import ./noun_phrases
import ./replies
import ./spelling
import ./story
import ./teaching

// Asks for twelve words, and tells a story with them.
data Options {
  choose: Bool,            // stop in the story, for you to choose what to try and what to save
  story: u32?,             // tell story number N, to hear it again with the same words
  teach: Text?,            // answer the questions about NOUN afresh, in place of playing
  teach_verb: Text?,       // put the endings of VERB right, in place of playing
  teach_adjective: Text?,  // put the article and endings of ADJECTIVE right, in place of playing
  memory: cli.File?,       // keep your answers in this file, in place of the usual one
}
  where [teach, teach_verb, teach_adjective].count(word => word is not none) <= 1,
    "give only one teaching option",
    not choose or [teach, teach_verb, teach_adjective].all(word => word is none),
    "--choose can't be given with a teaching option"

Options is cli.Cli {
  story as "--story N",
  teach as "--teach NOUN",
  teach_verb as "--teach-verb VERB",
  teach_adjective as "--teach-adjective ADJECTIVE",
  memory as "--memory FILE"
}

// The usual file's folder is made when there's something to save.
data MemoryFile { path: Path, folder: Path? = none }

fn memory_file(options: Options) -> MemoryFile {
  if options.memory is some(named) { return MemoryFile { path: named.path() } }
  folder = settings.path("XDG_DATA_HOME/trombone")
    else settings.path("LOCALAPPDATA/trombone")
    else settings.path("HOME/.local/share/trombone")
    else fail settings.invalid("HOME", "it isn't set, so name a file with --memory")

  MemoryFile { path: "{folder}/things.json", folder }
}

const not_saved: u8 = 3

// Reports a failure, and returns whether the lesson was saved.
fn save(file: MemoryFile, lesson: Lesson) -> Bool {
  claim succeeds

  {
    if file.folder is some(folder) { io.make_folders(folder) }
    memory.remember(file.path, lesson)
  } catch e {
    Log.line("trombone: I can't save that for next time: {e}")
    return false
  }

  true
}

// Returns the exit code. A failure to save doesn't spoil the game.
fn play(file: MemoryFile, seed: u32, has_choices: Bool) -> u8 {
  var exit_code: u8 = 0
  words = interview.ask_for_words(memory.load(file.path), lesson => {
    if not save(file, lesson) { exit_code = not_saved }
  })

  if has_choices {
    tell_with_choices(words, seed)
  } else {
    Console.print("\n")
    print_lines(story.tell(words, seed).lines())
  }

  Console.print("\nTHE END (of story number {seed})")
  exit_code
}

// The title would give the ending away, so it comes last.
fn tell_with_choices(words: Words, seed: u32) {
  ending = story.tell_in_parts(words, seed, part => {
    print_lines(story.as_lines(part.paragraphs))
    menus.ask_for_choice(part.question, words, part.so_far)
  })

  print_lines(story.as_lines(ending.paragraphs))
  Console.print("")
  print_lines(ending.heading())
}

fn print_lines(lines: [Text]) {
  for line in lines { Console.print(line) }
}

fn teach_thing(file: MemoryFile, word: Str) -> u8 {
  tidied = spelling.tidy(word) else return io.report(2, "trombone: --teach needs a noun")
  taught = memory.load(file.path).things
  finish_lesson(file, :thing(teaching.ask_about_thing(noun_phrases.mention(tidied), taught)))
}

fn teach_verb(file: MemoryFile, word: Str) -> u8 {
  tidied = spelling.tidy(word) else return io.report(2, "trombone: --teach-verb needs a verb")
  verb = replies.verb(tidied)
  forms = memory.load(file.path).find_verb(verb) else verb.guess_forms()
  finish_lesson(file, :verb(teaching.ask_about_verb(forms)))
}

fn teach_adjective(file: MemoryFile, word: Str) -> u8 {
  tidied =
    spelling.tidy(word) else return io.report(2, "trombone: --teach-adjective needs an adjective")
  adjective = replies.adjective(tidied)
  forms = memory.load(file.path).find_adjective(adjective) else adjective.guess_forms()
  finish_lesson(file, :adjective(teaching.ask_about_adjective(forms)))
}

fn finish_lesson(file: MemoryFile, lesson: Lesson) -> u8 {
  if not save(file, lesson) { return not_saved }
  Console.print("Thank you. I'll remember that.")
  0
}

fn run(options: Options, file: MemoryFile) -> u8 {
  if options.teach is some(word) { return teach_thing(file, word) }
  if options.teach_verb is some(word) { return teach_verb(file, word) }
  if options.teach_adjective is some(word) { return teach_adjective(file, word) }
  play(file, options.story else u32(Random.below(100_000)), has_choices: options.choose)
}

fn main() -> u8 {
  // A disk that can't be written doesn't stop a game, since only `save` writes and it never fails.
  claim never uses files except [memory.load, save]

  options = cli.read<Options>("trombone") catch e { return cli.report(e) }
  file = memory_file(options) catch e { return io.report(2, "trombone: {e}") }
  run(options, file) catch e {
    match e {
      asking.InputEnded(_) => io.report(1, "trombone: the input ended before the questions did")
      io.Error(reason) => io.report(2, "trombone: {reason}")
      json.Error(reason) =>
        io.report(2, "trombone: {file.path} is damaged, so mend or remove it: {reason}")
    }
  }
}
