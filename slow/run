#!/bin/sh
# Runs the scripts that are too slow for the gate, or just those that are named. Build first.
set -e
top=$(cd "$(dirname "$0")/.." && pwd)
export PROGRAM="${PROGRAM:-$top/tmp/main}" PORT="${PORT:-8099}" PYTHONPATH="$top/test"
[ $# -gt 0 ] || set -- "$top"/slow/*.py
for script; do
  name=$(basename "$script")
  folder=$(mktemp -d)
  echo "$name, in $folder"
  (cd "$folder" && python3 "$top/slow/$name")
  rm -r "$folder"
done
