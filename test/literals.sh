#!/bin/sh
# A string literal that isn't a valid path stops the user's build.
set -eu

mkdir -p tmp
program=tmp/literal.stet
trap 'rm -f "$program"' EXIT

check_literal() {
  printf 'import inherited { PathMap }\n\nfn main() { _ = PathMap<Int>.new().get("%s") }\n' "$1" \
    > "$program"
  stet check "$program" 2>&1
}

check_literal /public/secret

if output=$(check_literal /public/../secret); then
  echo 'a literal with ".." in it was accepted' >&2
  exit 1
fi

echo "$output" | grep -F "\"..\" can't be a name in a path"
