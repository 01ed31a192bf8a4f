# Notes

## Rules that must always hold
1. Every word we gave is in the story, with the right article and ending.
2. A thing solves a problem only if what's known about it allows that. "Not sure" is never enough.
3. Anything eaten, broken or washed away stays that way, unless the story shows how we got it back.
   What's eaten never comes back, and nor does a tent that the wind or the sea has taken.
4. The sea is fair: only what floats drifts off, and only what doesn't float sinks.
5. Nothing that's known to be a person or an animal is eaten, broken or lost.
6. We never go on with a fallen tent, before the tide, while something at hand would hold it up.
7. A story never calls two packed things by the same words.
8. We see nothing of the story until we've given every word.
9. What we taught the game is remembered, so we aren't asked twice. A form of a verb or an adjective
   that we accepted or typed is the one in every later story.
10. Describing one thing never changes what the game knows about another, whether we give that one
    in the singular or the plural.
11. Answers given before `like` stand, even "not sure".
12. With `--choose`, what we pick is what's tried or saved, and the game picks for us at a question
    only when we press Enter. No pick makes a thing do what it can't, or brings back what's gone.
13. What's been told stands. Nothing printed before a question depends on our reply to it, or is
    contradicted later.
14. Pressing Enter at every question gives the same sentences, in the same order, and the same title
    as that story without `--choose`.

## Other rules that a user would notice

### Reading a noun
- An article or an owner such as "my" or "his" is dropped, since the story supplies its own.
- A count comes before a plural. It may start with "one hundred", "one thousand", "one million",
  "one billion" or "one dozen", and its digits may have commas between their thousands. A number
  before a singular is kept, as in "two piece dress" and "one man band".
- If a number after "a" or "an" is kept, the game guesses a singular. "Many" and "several" count as
  numbers.

### Which thing a word means
- What we've taught about a thing comes before the game's own list.
- Case matters only for a word that's both a taught name and another thing's plural. It's the name
  only when it's typed as the name is spelled, with nothing before it.
- A word and its own plural are one thing, with the same facts. If the plural was taught first, only
  the singular's wording is asked about. A plural that's on the game's own list, such as "glasses",
  is a thing in its own right.
- A name is never a plural, so "Jaws" and a jaw are two things. So are a cat called Mittens and
  mittens that were taught only in the plural. If "james" was taken for a plural by mistake,
  teaching the name therefore puts right only `James`.
- A shared plural stays where it is even if either thing is taught afresh. A thing on the game's own
  list had it first, whatever a memory file says. A taught thing gives its plural up only if we give
  it another plural, or a wording that has none.

### What may be packed
- A thing can't be packed twice, even as its singular and its plural.
- A packed thing that the story has one of already is "the spare tent", "the spare rock" and so on.
  If Dad is packed, somebody else leads the trip.
- A noun that the story would call by the same words as a packed one gets "We've had that one", and
  nothing is asked or saved about it. If only the wording that we pick makes it so, as for `Spare
  Tent`, it's refused after that one question. "Pieces of the trombone" may be packed beside a
  trombone, though the story speaks of those if the trombone breaks.

### Describing a thing
- A new thing is asked about as soon as it's given, and saved at once, "not sure" included.
- A correction such as "an iPod, two iPods" is kept to the letter, capitals and all.
- The name that `--teach` offers is the word that we typed, never its singular. Typed without a
  capital, a known word keeps the capitals that it had. If the word is a thing's plural, the other
  four wordings are about that thing, and picking one leaves the name as it was.
- In the last question, a property that isn't picked is false.
- What we've said is a person or an animal can't be eaten, whatever it's like. A thing that may or
  may not be one is an object: it can be lost or broken, and it's eaten only if we said that it can
  be.
- `like` ends the questions about properties. It copies no wording, and is no answer to the question
  about that. If only the other thing's plural was taught, its singular will do. With `--teach`, the
  other thing may be the thing itself, which keeps the rest of what was known. If the game doesn't
  know the other thing, it says so, and a bare `like` gets the hint that any bad line gets.

### Verbs and adjectives
- Only nouns have properties. Adjectives describe the scenery and the family.
- The story uses British spelling, as in "yodelled". An adjective takes -er and -est only if it's on
  the game's list, or is like "smelly". Any other takes "more" and "most".
- A verb or adjective that seems to have an ending already, or is like "very big", is asked for
  again, and kept if it's typed a second time. One whose forms were taught is taken at once.
- A "to" before a verb is dropped, so "to hop" is a one-word verb.
- In the question about a word's forms, any line but Enter or three forms is asked for again. If the
  word has a slash of its own, the slashes between its forms need a space on each side.
- An answer about forms, even Enter, is saved at once. The word is found in any case, and its forms
  are kept as spelled, except that the story has an adjective's article in lower case. Nouns, verbs
  and adjectives are remembered separately.

### The trip
- The family has a tent, with no poles or pegs. Its pole is whatever holds it up now, so a thing
  that held it up earlier is free for any job.
- Using the pole for another job brings the tent down, unless the job is to weigh it down. The pole
  is never taken out to catch the drip.
- If the tent falls before the tide, the family finishes with that trouble and any mending. Then
  they put it up again, by the same rule as at first, and the story says on what. If nothing would
  do, it stays down. A tent that we chose to leave flat hasn't fallen, so it's never put up later.
- A broken thing can be mended only with something sticky.
- When the tide comes, the family saves every creature and up to two other things, and leaves at
  least one. They're taken at random unless we pick them.
- The pieces of a broken thing count as one thing at the tide. If they're saved, they go home still
  broken. If they're left, the sea takes them for good, whether or not the thing floated.
- A thing that may or may not float is swept away unseen, and never comes back.

### Choosing
- For the tent and the wind, a picked thing is used in whichever way would work. If neither would,
  the story tells of a way that nobody is sure about, if there is one, and otherwise of the thing as
  a pole or a weight.
- If a failed try leaves nothing to list, the problem wins, and the game doesn't step in. After a
  failed try of ours, Enter adds no false start of the game's own.
- On the rock, a thing that has just failed in one way can't be picked again. But if we press Enter,
  the game may use it in another way, as it may a boat after `noise`.
- The tide's question comes before the people and animals leave. It never offers more things than it
  lists, and they're carried in the order that we typed them.
- A reply's numbers are parted by spaces alone, and `raft`, `noise` and `signal` may be in any case.
  A line of spaces counts as Enter.

### Options and the memory file
- An option that's repeated takes its last word.
- A damaged memory file stops the game before it starts, and is never overwritten. If an answer
  can't be saved, the game says so and goes on.
