#!/bin/sh
# Plays the built program, $PROGRAM, through a pipe. It runs in an empty folder.
set -eu

export XDG_DATA_HOME="$PWD/data"
other_words='big bucket swim geese honest egg yodel sand smelly Grandma cry'

printf '%s\n' trombone $other_words | "$PROGRAM" > out
tr '\n' ' ' < out | grep -qF 'a trombone, a bucket, some geese, an egg, some sand and Grandma.'
grep -qF 'THE END' out

# An unfamiliar thing is asked about once.
printf '%s\n' zorp 1 n y n n '1 4' $other_words | "$PROGRAM" > out
grep -qF 'Does the zorp float?' out
printf '%s\n' zorp $other_words | "$PROGRAM" > out
if grep -qF 'Does the zorp float?' out; then exit 1; fi
grep -qF 'THE END' out

# A word can be any length.
long_word=$(head -c 200000 /dev/zero | tr '\0' z)
printf '%s\n' "$long_word" 1 n y n n '1 4' $other_words | "$PROGRAM" > out
grep -qF 'THE END' out

# So can a thing that another is like, whether or not the game knows it.
printf '%s\n' ibbet '' "like ${long_word}y" "like a $long_word" $other_words | "$PROGRAM" > out
grep -qxF "I don't know that one." out
if grep -qF 'Does the ibbet float?' out; then exit 1; fi
grep -qF 'THE END' out

# So can a count, and a name that looks like a plural.
long_count=$(yes 'one hundred 1,000' | head -n 20000 | tr '\n' ' ')
printf '%s\n' 4 'like a cat' | "$PROGRAM" --teach "Z$(echo "$long_word" | cut -c 1-50000)s" > out
grep -q '4  Zz*s (a name)' out
printf '%s\n' "$long_count sausages" $other_words | "$PROGRAM" | tr '\n' ' ' > out
grep -qF ' some sausages, a bucket' out

# So can a verb with spaces in it, and the forms that are typed for it.
long_verb=$(yes kick | head -n 40000 | tr '\n' ' ')
printf '%s\n' trombone big bucket "$long_verb" "${long_word}ed / kicking / kicks" > in
printf '%s\n' geese honest egg "$long_verb" sand smelly Grandma cry >> in
"$PROGRAM" < in > out
grep -q 'zzzed' out
grep -qF 'THE END' out

# What's taught about a verb or an adjective holds in the next game.
echo 'swimmed / swimming / swims' | "$PROGRAM" --teach-verb swim > out
grep -qxF 'swam / swimming / swims' out
echo 'a honest / honester / honestest' | "$PROGRAM" --teach-adjective honest > out
grep -qxF 'an honest / more honest / most honest' out
printf '%s\n' trombone $other_words | "$PROGRAM" | tr '\n' ' ' > out
grep -qF ' swimmed ' out
grep -qF ' a honest wave' out

# A game with choices, in which one thing has a very long name. Enter settles the later questions.
{ printf '%s\n' "$long_word" $other_words 2 1; yes '' | head -n 20; } > in
"$PROGRAM" --choose < in > out
tr '\n' ' ' < out | grep -qF 'tried the bucket as a pole'
grep -qF "zzz (the tent's pole)" out
tail -n 4 out | grep -q '^We Packed'
grep -qF 'THE END' out

# It exits with 1 if the input ends at a question.
status=0
printf '%s\n' trombone $other_words | "$PROGRAM" --choose > out 2> errors || status=$?
[ "$status" = 1 ]
grep -qF 'hold up the tent with?' out
