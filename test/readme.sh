#!/bin/sh
set -eu
# Runs each command that README.md shows after a $, and expects the output that it shows.

project=$(dirname "$0")/..
mkdir tmp
ln -s "$PROGRAM" tmp/main
ln -s "$project/examples" examples

awk '/^```/ { is_console = ($0 == "```console"); next } is_console' "$project/README.md" > shown
grep '^\$ ' shown > commands
while read -r command; do
  printf '%s\n' "$command"
  sh -c "${command#??}" < /dev/null
done < commands > printed
diff shown printed
