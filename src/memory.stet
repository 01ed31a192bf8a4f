// Keeps what the family has taught the game, in a JSON file.
import io
import json { Json }
import ./adjectives { Adjective, AdjectiveForms }
import ./things { Thing, key_of }
import ./verbs { Verb, VerbForms }

pub data Memory {
  things: List<Thing> = [],
  verbs: List<VerbForms> = [],
  adjectives: List<AdjectiveForms> = [],
}

Memory is Json { is_saved = true }

// What the family has said about one word.
pub type Lesson = thing(Thing) | verb(VerbForms) | adjective(AdjectiveForms)

// A lesson replaces any earlier one about the same word, or about a thing's plural.
pub fn Memory.learn(edit self, lesson: Lesson) {
  // A word's forms are those of the latest lesson about it, and no other lesson touches them.
  claim every verb: Verb {
    @find_verb(verb)
      == if lesson is :verb(forms) and key_of(forms.plain) == key_of(verb.plain) {
        some(forms)
      } else {
        (old self).find_verb(verb)
      }
  }

  claim every adjective: Adjective {
    @find_adjective(adjective)
      == if lesson is :adjective(forms) and key_of(forms.plain) == key_of(adjective.plain) {
        some(forms)
      } else {
        (old self).find_adjective(adjective)
      }
  }

  claim @things
    == if lesson is :thing(thing) { things.after_lesson(old @things, thing) } else { old @things }

  match lesson {
    :thing(thing) => @things = things.after_lesson(@things, thing)
    :verb(forms) => {
      @verbs.retain(other => key_of(other.plain) != key_of(forms.plain))
      @verbs.push(forms)
    }
    :adjective(forms) => {
      @adjectives.retain(other => key_of(other.plain) != key_of(forms.plain))
      @adjectives.push(forms)
    }
  }
}

pub fn Memory.find_verb(self, verb: Verb) -> VerbForms? {
  key = key_of(verb.plain)
  @verbs.first_where(forms => key_of(forms.plain) == key)
}

pub fn Memory.find_adjective(self, adjective: Adjective) -> AdjectiveForms? {
  key = key_of(adjective.plain)
  @adjectives.first_where(forms => key_of(forms.plain) == key)
}

pub fn load(file: Path) -> Memory {
  claim never uses files except [io.read]

  saved = io.read(file) catch io.Error { reason: :missing, .. } { return Memory {} }
  json.decode_saved<Memory>(saved)
}

// Reads the file again, so that it keeps what another game has saved meanwhile. A file that can't
// be read is left as it is.
pub fn remember(file: Path, lesson: Lesson) {
  io.update(file, contents => {
    var memory = if contents is some(saved) { json.decode_saved<Memory>(saved) } else { Memory {} }
    memory.learn(lesson)
    "{json.pretty(json.encode(memory))}\n".into_bytes()
  })
}
