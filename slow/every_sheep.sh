#!/bin/sh
# Builds all 9,999 sheep of each breed, which takes a minute or more. A sheep is only built once its
# pattern has given a whole fleece, so this shows that the search for one always ends.
set -eu
cd "$(dirname "$0")/.."

for breed in lamb ewe ram; do
  stet eval --for 20m site/src/sheep.stet \
    "Sheep(Tag { breed: :$breed, number: each(1..10000) }).pattern.size > 0"
done
