# Reviews

## 2027-01-09, of 7a73bac

Two bugs, both about what a thing is called. Each example starts with an empty memory, and uses
README.md's words but for those that it names.

### 1. Teaching a name such as "Socks" changes another thing

    printf '%s\n' 4 'like a cat' | tmp/main --memory m.json --teach Socks

- **Right:** the game learns that Socks is an animal, and a sock stays as it was. NOTES.md says that
  a name such as "Jaws" is a thing in its own right, and that describing one thing never changes
  what the game knows about another (rule 14).
- **Seen:** it offers "Sock (a name)", and saves the cat over the sock. In story 1, `a sock` is now
  packed as "Sock", and "Sock swam across". `Socks` is packed as "some socks", and "The socks swam
  across". The correction `a Socks, two Sockses` is refused, so no reply teaches that name.
- A taught thing is lost in the same way. After `--teach jaw` with `like a fork`, `--teach Jaws`
  with `4` and `like a shark` leaves only a creature called "Jaw". The two are kept apart only if
  Jaws is taught first.

### 2. Two packed things can both be "the spare tent"

    printf '%s\n' tent wobbly 'spare tent' '' 'like a bucket' sneeze bucket orange scissors yodel \
      pillow grumpy jam hop | tmp/main --memory m.json --story 1

- **Right:** a reader can tell the two apart, or the second is refused. SPEC.md says that what's
  washed away stays that way unless the story shows its recovery.
- **Seen:** "The spare tent floated away into the night", and with no recovery, "we still had the
  spare tent", and then "the spare tent is still sailing round the world". It's both washed away and
  brought home in 118 of stories 0 to 199. Few families would give both words.

### For the owner to decide

The first four are gaps that README.md or NOTES.md names.

- **A word and its plural can't be two things.** Teach `boxers` as `like pants`, and a `boxer` is
  asked only for its wording, and sinks. Put that right with `--teach boxer` and `like a dog`, and
  the first answer is gone without a warning: "The boxers made such a din that the gull apologised".
  It's the same for "trunks" and "trunk". Should the game ask whether they're the same thing?
- **A misspelling takes over a familiar plural.** After `--teach potatoe` with `like a rock`,
  "potatoes" means that thing, and can be packed beside "potato". No option forgets a word. This is
  NOTES.md's open question about "leaves", with a word that a child is likelier to type.
- **An early answer beats `like`.** Give `Rex`, `?` at "a person or an animal?", and then `like a
  dog`. In story 1, "Rex floated away into the night", for good.
- **A guessed ending can be wrong** until it's taught. Of 128 words, two were: README.md's own
  "kayakked", and "spellbinded".
- **The usual `things.json` can't be a link to another folder,** such as a synced one. The game
  exits with 2, with a message about package.stet. Nothing is lost, and a linked folder works, as
  does a link that's given to `--memory`.

### Tried, with nothing wrong

- 6,000 runs with random and odd lines, in games and with each teaching option: no panic. The 3,000
  without `like` matched the build from before `like`, in story, exit code and memory file.
- 3,000 games with random choices, read back by a separate script: nothing lost was used or came
  home without a recovery, and every verb and adjective appeared with its ending.
- The ticket's case 1 in stories 0 to 199, its case 6, and 24 ways of writing a `like` line.
- A memory file that was cut short, empty, another program's, a folder, a dangling link, spoiled
  during a game, or 20,000 things long. Forty lessons at once were all kept.
- CR LF line ends, and the game piped into itself.

## 2027-01-09, a second review, of c7b69ab

Two more bugs, both about a number before a noun. The code is as it was, so the two above still
stand. Each example starts with an empty memory, and uses README.md's words but for those that it
names.

### 3. "A three eyed fish" loses its "three"

    printf '%s\n' 'a three eyed fish' '' 'like a fish' wobbly sausage sneeze bucket orange \
      scissors yodel pillow grumpy jam hop | tmp/main --memory m.json --story 1

- **Right:** we pack "a three eyed fish". NOTES.md says that a number before a singular is kept, and
  SPEC.md that every word appears, with the right article. "A two headed dragon" is kept whole.
- **Seen:** "We Packed Some Eyed Fish", and it's "the eyed fish" all through. None of the five
  wordings has the number, and the first is "an eyed fish".
- It's the same for `a six sided dice`, `a three legged sheep`, `a ten foot cactus`, `a 52 seater
  bus` and `a ten ton hippopotamus`. The correction `a six sided dice, two six sided dice` is
  refused, so no reply puts it right. Starting again with a hyphen works, as in `a three-eyed fish`.
- The shortened word is what's saved. After `a two headed octopus`, `a ten headed octopus` gets
  "We've had that one", and in a later game it takes the first one's facts without a question.

### 4. Some counts aren't dropped

    printf '%s\n' 'one hundred sausages' '' 'like a sausage' wobbly sausage sneeze bucket orange \
      scissors yodel pillow grumpy jam hop | tmp/main --memory m.json --story 1

- **Right:** we pack "some sausages" with no questions, as we do for `a hundred sausages` and `two
  hundred sausages`, and the later `sausage` is refused. NOTES.md says that a count is dropped, and
  that the same thing can't be packed twice.
- **Seen:** "That's a new one on me!", and then we pack "some one hundred sausages, a sausage".
  `1,000 sausages` is packed as "some 1,000 sausages". This does little harm.

### For the owner to decide

NOTES.md's rules allow each of these.

- **A pet or a person whose name is a known thing becomes that thing,** without a question, since
  case doesn't matter. A dog given as `Cookie` is "a cookie", and is eaten in story 1. Once "daisy"
  is taught as `like a flower`, a sister given as `Daisy` is "last seen heading for Norway". Should
  a capital make the game ask?
- **A number that's part of a plural's name is dropped as a count.** `four leaf clovers` is packed
  as "some leaf clovers". And `one red sock` is "a one red sock", as "one man band" would be.
- **A count is dropped even where it's all that shows a plural,** so `three sheep` is "a sheep".
- **A name in capitals can't keep them.** `R2-D2`, given as a name, is "R2-d2".
- **`it's like a trombone` gets the hint,** though it's the ticket's title. Only `like a trombone`
  is taken, which is what the ticket's text asks for.

### Tried, with nothing wrong

- 200 runs of up to 25 lessons and games, against a plain dictionary: each thing's facts were saved
  as last taught, and each verb and adjective had its last forms in each of its places.
- Nine stories with random things and choices, read through for contradictions.
- The guessed forms of about 300 verbs and adjectives. A few rare ones were off, such as "wizes",
  which is the gap noted above.
- A game played a line at a time, on a terminal and on a pipe. Ctrl-D and an interrupt partway
  through a thing kept what had been saved. An arrow key in a reply got the hint.
- 300 lessons killed at random moments: the file stayed whole, and lost no earlier answer.
- A memory file from the first version that saved one, and ones edited by hand, with a byte-order
  mark, a misspelt property, a repeated thing or an unknown field. Each was read, or refused with 2.
- A new, missing, linked or unset home folder, an empty or relative `$XDG_DATA_HOME`, odd paths for
  `--memory`, and the limits of `--story`.
