#!/bin/sh
# Builds all 9,999 sheep of each breed, which takes a few minutes. That shows that the search for
# a sheep always ends, that every number still gives the sheep that its links and saves expect, and
# that the advice on rolling leads to par.
set -eu
cd "$(dirname "$0")/.."

stet eval --for 20m site/src/sheep.stet 'fingerprint(each(Breed.all), block(each(0..9)))' |
  diff slow/fingerprints.txt -

# Following the card, and rolling as advised, has to pay par on them all.
missed=$(stet eval --for 20m site/src/advice.stet 'missing_par(each(Breed.all), block(each(0..9)))')
echo "$missed"
[ "$missed" = 'missing_par(each(Breed.all), block(each(0..9))) => [] (all 27 cases)' ]

# Tests run as native code, but players get JavaScript.
stet test --js site/src/sheep.tests --only "same sheep"
echo "Every sheep is as it was, and pays par."
