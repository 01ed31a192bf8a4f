# Notes

## Open questions about the spec
- If we've only ever given "mittens" in the plural, is that its own word, so that a cat called
  Mittens replaces it? For now it's a plural, and both are kept, since that loses nothing (rule 14).
  So if "james" was taken for a plural by mistake, teaching the name puts right only `James`.
- The story speaks of "the pieces of the trombone" if it breaks. Should a noun given in just those
  words be refused beside a trombone (rule 17)? For now it isn't, since the trombone is still "the
  trombone" there, and most things never break.

## Rules that must always hold
1. Every word we gave is in the story, with the right article and ending.
2. A thing solves a problem only if what's known about it allows that. "Not sure" is never enough.
3. Anything eaten, broken or washed away stays that way, unless the story shows how we got it back.
   What's eaten never comes back.
4. The sea is fair: only what floats drifts off, and only what doesn't float sinks.
5. Nothing that's known to be a person or an animal is eaten, broken or lost.
6. What we taught the game is remembered, so we aren't asked twice.
7. We see nothing of the story until we've given every word.
8. A form of a verb or an adjective that we accepted or typed is the one in every later story.
9. We never go on with a fallen tent, before the tide, while something at hand would hold it up.
10. A tent that the wind or the sea has taken stays gone.
11. With `--choose`, what we pick is what's tried or saved, and the game picks for us at a question
    only when we press Enter. No pick makes a thing do what it can't, or brings back what's gone.
12. What's been told stands. Nothing printed before a question depends on our reply to it, or is
    contradicted later.
13. Pressing Enter at every question gives the same sentences, in the same order, and the same title
    as that story without `--choose`.
14. Describing one thing never changes what the game knows about another, whether we give that one
    in the singular or the plural.
15. A game in which nobody types `like` tells the story that it told before there was a `like`,
    except where the rules about names, numbers, shared plurals and things that would be called the
    same now read its nouns differently.
16. Answers given before `like` stand, even "not sure".
17. A story never calls two packed things by the same words.

## Other rules that a user would notice
- Only nouns have properties. Adjectives describe the scenery and the family.
- The family has a tent, with no poles or pegs.
- The story uses British spelling, as in "yodelled".
- A thing that may or may not be a creature is an object. It can be lost or broken, and it's eaten
  only if the family said that it can be.
- A thing is asked about once, as soon as it's given, and saved at once. "Not sure" is remembered
  too.
- What a family has taught about a thing comes before the game's own list. Case doesn't matter,
  except to tell a name from a plural, and a plural has the facts of its singular. If the plural was
  taught first, only the singular's wording is asked about.
- A word and its own plural are one thing, which can't be packed twice. A plural that's on the
  game's own list, such as "glasses", is a thing in its own right, and so is a name such as "Jaws".
- A plural that two things share stays with the one that had it first, even if either is taught
  afresh. A thing on the game's own list had it first, whatever a memory file says. A taught thing
  gives its plural up only if we give it another plural, or a wording that has none.
- The name that `--teach` offers is the word that we typed, never its singular. Typed without a
  capital, a known word keeps the capitals that it had. If the word is a thing's plural, the other
  four wordings are about that thing, and picking one leaves the name as it was.
- A word that's both a taught name and another thing's plural is the name only when it's typed as
  the name is spelled, with nothing before it. A name that's no known plural is found in any case.
- An article, an owner such as "my" or "his", or a count before a noun is dropped, since the story
  supplies its own. A number before a singular, as in "two piece dress", is kept.
- Before a plural, a count may start with "one hundred", "one thousand", "one million", "one
  billion" or "one dozen". Its digits may have commas between their thousands. "One man band" stays
  whole.
- After "a" or "an", a number is part of the noun, and the game guesses a singular. "Many" and
  "several" count as numbers. The exceptions may still start a count: "a hundred", "a thousand", "a
  million", "a billion", "a dozen", "a few", and a number before a plural on the game's own list.
- An adjective takes -er and -est only if it's on the game's list, or is like "smelly". Any other
  takes "more" and "most".
- A correction such as "an iPod, two iPods" is kept to the letter, capitals and all.
- A verb or adjective that seems to have an ending already, or is like "very big", is asked for
  again, and kept if it's typed a second time. One whose forms were taught is taken at once.
- A "to" before a verb is dropped, so "to hop" is a one-word verb.
- In the question about a word's forms, any line but Enter or three forms is asked for again.
- An answer about forms, even Enter, is saved at once and comes before the guess. The word is found
  in any case, and its forms are kept as spelled. Nouns, verbs and adjectives are remembered
  separately.
- An adjective's first form has to be "a" or "an" and then that adjective. The story has the
  article in lower case.
- If a word has a slash of its own, the slashes between its forms need a space on each side.
- Two different teaching options are refused. One that's repeated takes its last word, as any option
  does.
- In the last question about a thing, a property that isn't picked is false, and "4?" means not
  sure.
- At any question about a thing's properties, `like` and a thing that the game knows fills in all
  that we haven't answered, "not sure" included, and ends the questions. The wording isn't copied,
  and `like` is no answer to the question about it.
- What we've said is a person or an animal can't be eaten, whatever it's like.
- The thing after `like` is read as a packed noun is. If only its plural was taught, its singular
  will do. With `--teach`, it may be the thing itself, which keeps the rest of what was known.
- If the game doesn't know the thing after `like`, it says so, and the question still stands. A bare
  `like` gets the hint that any bad line gets.
- A thing and what it's like are two things. Both can be packed, and teaching either afresh leaves
  the other as it was.
- A thing that may or may not float is swept away unseen, and never comes back.
- A broken thing can be mended only with something sticky.
- Using the tent's pole for another job brings the tent down, unless the job is to weigh it down.
  The pole is never taken out to catch the drip.
- If the tent falls before the tide, the family finishes with that trouble and any mending. Then
  they put it up again, by the same rule as at first, and the story says on what. If nothing would
  do, it stays down. None goes up once the tide has come.
- The pole is whatever holds the tent up now. A thing that held it up earlier is free for any job.
- When the tide comes, the family saves every creature and up to two other things, and leaves at
  least one. They're taken at random unless we pick them. A big, heavy thing can be saved only if it
  floats.
- The pieces of a broken thing count as one thing at the tide. If they're saved, they go home still
  broken. If they're left, the sea takes them for good, whether or not the thing floated.
- For the tent and the wind, a picked thing is used in whichever way would work. If neither would,
  the story tells of a way that nobody is sure about, if there is one, and otherwise of the thing as
  a pole or a weight.
- If a failed try leaves nothing to list, the problem wins. The game doesn't step in.
- After a failed try of ours, Enter adds no false start of the game's own.
- On the rock, a thing that has just failed in one way can't be picked again. But if we press Enter,
  the game may use it in another way, as it may a boat after `noise`.
- A tent that we left flat hasn't fallen, so it's never put up later.
- The tide's question comes before the people and animals leave. It never offers more things than it
  lists, and they're carried in the order that we typed them.
- A reply's numbers are parted by spaces alone, and `raft`, `noise` and `signal` may be in any case.
  A line of spaces counts as Enter.
- A packed thing that the story has one of already is "the spare tent", "the spare rock" and so on.
  If Dad is packed, somebody else leads the trip.
- A noun that the story would call by the same words as a packed one gets "We've had that one", and
  nothing is asked or saved about it. If only the wording that we pick makes it so, as for `Spare
  Tent`, it's refused after that one question.
- A damaged memory file stops the game before it starts, and is never overwritten. If an answer
  can't be saved, the game says so and goes on.
