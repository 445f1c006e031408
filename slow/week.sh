#!/bin/sh
# Runs the scripts in test/ for a simulated week. $PROGRAM is the whole path of an optimized build.
set -eu
scripts=$(cd "$(dirname "$0")/../test" && pwd)
folder=$(mktemp -d)
trap 'rm -r "$folder"' EXIT
cd "$folder"
sh "$scripts/run.sh" 168
sh "$scripts/memory.sh" 168
