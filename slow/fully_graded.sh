#!/bin/sh
# Gives all 375,000 grades of the largest competition, and reads the judges' figures.
# Run it from the project's top. It's too slow for the gate.
set -e
stet build
project=$PWD
folder=$(mktemp -d)
trap 'rm -rf "$folder"' EXIT
cd "$folder"
PROGRAM="$project/tmp/main" PORT="${PORT:-8099}" "$project/test/largest.py" --fully-graded
