#!/bin/sh
# Runs each example in README.md as a new user would, and compares what it prints with the text
# block that follows it.
set -eu

package=$(pwd)
work=$(mktemp -d)
trap 'rm -rf "$work"' EXIT
cd "$work"

awk '
  /^```stet$/ { count += 1; file = count ".example"; next }
  /^```text$/ { file = count ".expected"; next }
  /^```/      { file = ""; next }
  file        { print > file }
' "$package/README.md"

stet new office tool empty
cd office
stet add "$package" stats/rotation

for example in ../*.example; do
  cp "$example" src/main.stet
  stet needs --fix
  stet run > ../printed
  diff "${example%.example}.expected" ../printed
done
