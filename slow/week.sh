#!/bin/sh
# Runs test/run.sh for a simulated week. $PROGRAM is the whole path of an optimized build.
set -eu
script=$(cd "$(dirname "$0")/../test" && pwd)/run.sh
folder=$(mktemp -d)
trap 'rm -r "$folder"' EXIT
cd "$folder"
sh "$script" 168
