#!/bin/sh
# Builds all 9,999 sheep of each breed, which takes a minute or more. That shows that the search for
# a sheep always ends, and that every number still gives the sheep that its links and saves expect.
set -eu
cd "$(dirname "$0")/.."

stet eval --for 20m site/src/sheep.stet 'fingerprint(each(Breed.all), block(each(0..9)))' |
  diff slow/fingerprints.txt -

# Tests run as native code, but players get JavaScript.
stet test --js site/src/sheep.tests --only "same sheep"
echo "Every sheep is as it was."
