#!/bin/sh
# Plays the built program, $PROGRAM, through a pipe. It runs in an empty folder.
set -eu

other_words='big bucket swim geese honest egg yodel sand smelly Grandma cry'

printf '%s\n' trombone $other_words | "$PROGRAM" > out
tr '\n' ' ' < out | grep -qF 'a trombone, a bucket, some geese, an egg, some sand and Grandma.'
grep -qF 'THE END' out
