// The story's passages, which are kept as text so that they can be read and edited as prose.
//
// "= cue" starts a group of passages, any one of which tells the same event. A passage starts with
// "> " if it opens a paragraph, or else "- ", and goes on in indented lines. It has blanks such as
// {the}, and one that's written {The} starts with a capital.
import ./spelling { capitalize, is_among }

pub data Passage { text: Text, opens_paragraph: Bool }

const script_text: Str = embed "script.txt"

// A mistake in the script stops the build.
pub const passages: Map<Text, List<Passage>> = parse(script_text)

// All the passages in lower case, with a space on each side of every word.
const prose: Text = passages.values()
  .flat_map(group => group.map(passage => passage.text.lower_ascii()))
  .flat_map(text => text.split_in(ascii_set(`.,!?"`)).map(clause => " {clause} "))
  .join(".")

// Scenery that the passages speak of without ever saying "the", as in "an orange wave".
const other_scenery = "wave"

// Whether the story has one of these already, as it has a tent. The word is in lower case.
pub fn has_its_own(word: Str) -> Bool {
  prose.contains(" the {word} ") or is_among(word, other_scenery)
}

fn parse(script: Str) -> Map<Text, List<Passage>> {
  var groups = Map<Text, List<Passage>>(), cue = ""
  for line in script.lines() {
    if line.is_blank() or line.starts_with("#") { continue }
    if line.strip_prefix("= ") is some(next) {
      if groups.has(next) { panic("the script has a cue twice") }
      cue = next
      continue
    }

    edit group = groups.get_or_insert(cue, [])
    match line.cut(' ') {
      (">", some(text)) => group.push(Passage { text, opens_paragraph: true })
      ("-", some(text)) => group.push(Passage { text, opens_paragraph: false })
      ("", some(text)) => group[group.size - 1].text.add(" {text.trim()}")
      else => panic("a line of the script has no marker")
    }
  }

  groups
}

// What goes in each blank, by its name in lower case.
pub type Blanks = Map<Text, Text>

// Only the passage is searched for blanks, so a player's word may have braces in it.
pub fn Passage.fill(self, blanks: Blanks) -> Text {
  var filled = "", rest = @text[..]
  while rest.cut('{') is (before, some(from_name)) {
    (name, some(after)) = from_name.cut('}') else panic("a blank in the script isn't closed")
    lower = name.lower_ascii()
    value = blanks.get(lower) else panic("the script has a blank that nothing fills")
    filled.add(before)
    filled.add(if name == lower { value } else { capitalize(value) })
    rest = after
  }

  filled + rest
}

test "a script is read into groups of passages" {
  groups = parse("# A comment\n= start\n> One\n  two.\n- Three.\n\n= end\n- Four.")
  expect groups.keys() == ["start", "end"]
  expect groups.get("start") == [
    Passage { text: "One two.", opens_paragraph: true },
    Passage { text: "Three.", opens_paragraph: false },
  ]
}

test "blanks are filled, with a capital where the script has one" {
  passage = Passage { text: `{The} sank. We miss {the}.`, opens_paragraph: false }
  expect passage.fill(Map.of_pairs([("the", `the {harp}`)]))
    == `The {harp} sank. We miss the {harp}.`
}
