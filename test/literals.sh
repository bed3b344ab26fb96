#!/bin/sh
# A string literal that isn't a valid path, or could be either of two, stops the user's build.
set -eu

mkdir -p tmp
program=tmp/literal.stet
trap 'rm -f "$program"' EXIT

check_call() {
  printf 'import inherited { PathMap }\n\nfn main() {\n  var map = PathMap<Int>.new()\n' > "$program"
  printf '  map.set("/", 0)\n  _ = map.%s\n}\n' "$1" >> "$program"
  stet check "$program" 2>&1
}

# The call stops the build, and the message has each of the other arguments in it.
expect_refusal() {
  if output=$(check_call "$1"); then
    echo "$1 was accepted" >&2
    exit 1
  fi

  shift
  for words in "$@"; do echo "$output" | grep -F "$words"; done
}

check_call 'get("/public/secret")'
expect_refusal 'get("/public/../secret")' "\"..\" can't be a name in a path"
expect_refusal 'get("..")' "\"..\" can't be a name in a path"

check_call 'tidy(sparing: ["/app/audit", "/app.audit", "audit"])'
expect_refusal 'tidy(sparing: ["app.audit"])' '"/app/audit"' '"/app.audit"'
expect_refusal 'set("app.audit", 1)' '"/app/audit"' '"/app.audit"'
expect_refusal 'apply([:move("/a", "app.db.pool")])' '"/app/db/pool"' '"/app.db.pool"'
expect_refusal 'get(".git")' '"/git"' '"/.git"'
