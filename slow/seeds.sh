#!/bin/sh
# Runs the drawn scenes on other seeds than the gate's, in batches of 50,000.
#
#     slow/seeds.sh [FIRST_SEED [BATCHES]]

set -eu
first=${1:-2000}
batches=${2:-4}
size=50000

project=$(cd "$(dirname "$0")/.." && pwd)
scratch=$(mktemp -d)
trap 'rm -rf "$scratch"' EXIT
mkdir "$scratch/tests"
cp "$project"/*.stet "$scratch"
cp "$project"/tests/*.tests "$scratch/tests"
cd "$scratch"

# The files that draw scenes. drawn.tests only defines the function that they call.
drawn=$(grep -l expect_of_scenes tests/*.tests | grep -v '^tests/drawn.tests$')

while [ "$batches" -gt 0 ]; do
  echo "seeds $first to $((first + size - 1))"
  sed "s/^const seeds = .*/const seeds = ($first, $size)/" "$project/tests/drawn.tests" > tests/drawn.tests
  grep -q "^const seeds = ($first, $size)" tests/drawn.tests
  stet test --optimized $drawn
  first=$((first + size))
  batches=$((batches - 1))
done
