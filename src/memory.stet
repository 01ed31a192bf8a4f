// Keeps what the family has taught the game, in a JSON file.
import io
import json { Json }
import ./things { Thing }

data Memory { things: List<Thing> = [] }

Memory is Json { is_saved = true }

pub fn load(file: Path) -> List<Thing> {
  claim never uses files except [io.read]

  saved = io.read(file) catch io.Error { reason: :missing, .. } { return [] }
  json.decode_saved<Memory>(saved).things
}

// Reads the file again, so that it keeps what another game has saved meanwhile. A file that can't
// be read is left as it is.
pub fn remember(file: Path, thing: Thing) {
  io.update(file, contents => {
    before = if contents is some(saved) { json.decode_saved<Memory>(saved) } else { Memory {} }
    after = Memory { things: with_thing(before.things, thing) }
    "{json.pretty(json.encode(after))}\n".into_bytes()
  })
}

// A new description of a thing replaces the old one, even if that was of its plural.
fn with_thing(known: [Thing], thing: Thing) -> List<Thing> {
  known.filter(other => not things.is_same_thing(other.noun, thing.noun)) + [thing]
}
