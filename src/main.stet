// We Packed a Trombone: asks a family for words, and tells the camping trip that they lead to.
import cli
import io
import json
import settings
import ./interview
import ./memory
import ./story

// Asks for twelve words, and tells a story with them.
data Options {
  story: u32?,        // tell story number N, to hear it again with the same words
  memory: cli.File?,  // keep your answers in this file, in place of the usual one
}

Options is cli.Cli { story as "--story N", memory as "--memory FILE" }

fn memory_file(options: Options) -> Path {
  if options.memory is some(named) { return named.path() }
  folder = settings.path("XDG_DATA_HOME/trombone")
    else settings.path("LOCALAPPDATA/trombone")
    else settings.path("HOME/.local/share/trombone")
    else fail settings.invalid("HOME", "it isn't set, so name a file with --memory")

  io.make_folders(folder)
  "{folder}/things.json"
}

// Returns the exit code. A failure to save is reported at once, but doesn't spoil the game.
fn play(file: Path, seed: u32) -> u8 {
  var exit_code: u8 = 0
  words = interview.ask_for_words(memory.load(file), thing => {
    memory.remember(file, thing) catch e {
      exit_code = io.report(3, "trombone: I can't save that for next time: {e}")
    }
  })

  Console.print("\n")
  for line in story.tell(words, seed).lines() { Console.print(line) }
  Console.print("\nTHE END (of story number {seed})")
  exit_code
}

fn main() -> u8 {
  options = cli.read<Options>("trombone") catch e { return cli.report(e) }
  file = memory_file(options) catch e { return io.report(2, "trombone: {e}") }
  play(file, options.story else u32(Random.below(100_000))) catch e {
    match e {
      interview.InputEnded(_) => io.report(1, "trombone: the input ended before the questions did")
      io.Error(reason) => io.report(2, "trombone: {reason}")
      json.Error(reason) =>
        io.report(2, "trombone: {file} is damaged, so mend or remove it: {reason}")
    }
  }
}
