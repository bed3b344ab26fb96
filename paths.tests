test "a path is the same however its separators are written" {
  expected: TreePath = "/app/db"
  expect TreePath.parse(each("/app/db", "app/db", "/app/db/", "//app///db")) == expected
  expect TreePath.parse("app.db", separator: '.') == expected
  expect TreePath.root().child("app").child("db") == expected
  expect "{expected}" == "/app/db"
}

test "a literal is only ever split at slashes" {
  literals: List<TreePath> = ["/app.audit", "app.audit/", "audit", "docs/notes.txt", ""]
  expect literals.map(path => path.names())
    == [["app.audit"], ["app.audit"], ["audit"], ["docs", "notes.txt"], []]
}

expect TreePath.parse("app.audit").names() == ["app.audit"]
expect TreePath.parse("app.audit", separator: '.').names() == ["app", "audit"]

test "with a dot as the separator, extra dots are ignored, and the first invalid name fails" {
  expect TreePath.parse("..a..b.", separator: '.') == "/a/b"
  expect TreePath.parse("a.b/c.d/e", separator: '.') fails invalid
    and invalid == InvalidName { name: "b/c" }
    and "{invalid}" == "\"b/c\" can't be a name in a path"
}

test "the root has no names and no parent" {
  root = TreePath.parse(each("", "/", "///"))
  expect root == TreePath.root() and "{root}" == "/"
  expect root.names().is_empty() and root.parent() is none
}

test "a name that wouldn't go exactly one level down is refused" {
  name = each("", ".", "..", "a/b", "/")
  expect TreePath.root().child(name) fails InvalidName { .. }
}

expect TreePath.parse("/public/../secret") fails InvalidName { name: ".." }
expect TreePath.parse("app.db/pool", separator: '.') fails InvalidName { name: "db/pool" }
expect TreePath.parse("/App") != TreePath.parse("/app")

// Some of these start with others, and go on with a character that sorts before or after a slash.
table Name | spelling: Str {
  short    | "a"
  longer   | "ab"
  dashed   | "a-b"
  dots     | "..."
  accented | "é"
}

fn path_of(names: [Name]) -> TreePath { TreePath.parse(names.map(name => name.spelling).join("/")) }

test "a path contains those whose names start with its own" (above: [Name], rest: [Name]) {
  expect path_of(above).contains(path_of(above + rest))
  expect path_of(above).contains(path_of(rest)) == rest.starts_with(above)
}

test "a path gives back its names and its parent" (names: [Name], last: Name) {
  path = path_of(names)
  expect path.names() == names.map(name => name.spelling)
  expect path.child(last.spelling).parent() == path
}

test "a path that's printed reads back the same" (text: Text, separator: Ascii) {
  path = TreePath.parse(text, separator) catch _ { return }
  expect TreePath.parse("{path}") == path
}
