#!/bin/sh
# Runs the example in README.md. Each command has to succeed, and to print just what's shown.
set -eu

project=$(dirname "$0")/..
cp -R "$project/examples" .
mkdir bin
ln -s "$PROGRAM" bin/navwarn
PATH=$PWD/bin:$PATH

# The indented blocks that begin with a prompt, without the blank lines that follow them.
awk '
  /^    \$ / { in_example = 1 }
  /^[^ ]/ { in_example = 0; blanks = "" }
  !in_example { next }
  /^$/ { blanks = blanks "\n"; next }
  { print blanks substr($0, 5); blanks = "" }
' "$project/README.md" > shown

sed -n 's/^\$ //p' shown > commands
[ -s commands ] || { echo 'README.md has no example'; exit 1; }

while IFS= read -r command; do
  printf '$ %s\n' "$command" >> printed
  sh -c "$command" < /dev/null >> printed 2>&1 || { echo "$command: exit code $?"; exit 1; }
done < commands

diff shown printed
