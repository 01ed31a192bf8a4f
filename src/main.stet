// We Packed a Trombone: asks a family for words, and tells the camping trip that they lead to.
import cli
import io
import ./interview
import ./story

// Asks for twelve words, and tells a story with them.
data Options {
  story: u32?,  // tell story number N, to hear it again with the same words
}

Options is cli.Cli { story as "--story N" }

fn play(seed: u32) {
  words = interview.ask_for_words([], _ => {})
  Console.print("\n")
  for line in story.tell(words, seed).lines() { Console.print(line) }
  Console.print("\nTHE END (of story number {seed})")
}

fn main() -> u8 {
  options = cli.read<Options>("trombone") catch e { return cli.report(e) }
  play(options.story else u32(Random.below(100_000))) catch e {
    return match e {
      interview.InputEnded(_) => io.report(1, "trombone: the input ended before the questions did")
      io.Error(reason) => io.report(2, "trombone: {reason}")
    }
  }

  0
}
