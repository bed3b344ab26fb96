#!/bin/sh
# README.md's examples run.
set -eu

examples=tmp/readme
rm -rf "$examples"
mkdir -p "$examples"
trap 'rm -rf "$examples"' EXIT

# Inside the package's folder, it's imported without its scope.
awk -v folder="$examples" '
  /^```stet$/ { file = folder "/line_" NR ".stet"; next }
  /^```$/ { file = "" }
  file { sub(/^import local\//, "import "); print > file }
' README.md

for example in "$examples"/*.stet; do
  if grep -q '^test ' "$example"; then stet test "$example"; else stet check "$example"; fi
done

# The advice for an occupied move is the function that's tested and proved, without its claims.
advice() { sed -n 's/^pub fn/fn/; /^fn steps_to_replace/,/^}/p' | grep .; }
stet doc demo/replacing.stet --code | sed 's/^ *[0-9]* | //' | advice > "$examples/proved.txt"
advice < README.md | diff "$examples/proved.txt" -
