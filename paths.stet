// Paths in a hierarchy, such as "/app/db". They have nothing to do with a file system.

part proofs/names

import type_parts { Nothing }

// A list of names, which is empty for the root. A string literal can stand for one, and is only
// ever split at slashes. One that has a dot and no slash stops the build.
//
// The key has a slash before the first name and after each one, as in "/app/db/". So a path
// contains another exactly when the other's key starts with its own, and when keys are sorted, each
// is followed by all the ones beneath it.
pub type TreePath { internal readonly key: Text }
  claim is_key(@key)

TreePath is Ordered

pub TreePath is Shown {
  fn text(self) -> Text {
    claim result.bytes == ['/'] + @name_list().join("/")
    claim names_in(result, '/') == @name_list()

    proof printed_has_names(@name_list())
    "/{@names().join("/")}"
  }
}

pub TreePath is FromLiteral<()> {
  fn plan(pieces: [Str], _known: [Nothing?]) -> TreePath fails Refused {
    // A literal is split at slashes. If it has none, splitting it at dots gives the same path, so
    // it can't stand for another path than its writer meant.
    claim if succeeds and pieces.first() is some(written) {
      result.name_list() == names_in(written, '/')
        and (written.has('/') or result.name_list() == names_in(written, '.'))
    }

    // No other valid path is refused.
    claim if pieces.first() is some(written) {
      succeeds
        == ((written.has('/') or not written.has('.'))
          and every name in names_in(written, '/') { is_valid_name(name) })
    }

    text = pieces.first() else panic("a literal has at least one piece")
    path = TreePath.parse(text) catch e { fail Refused { message: "{e}" } }
    if text.has('.') and not text.has('/') {
      split = TreePath.parse(text, separator: '.') catch e { fail Refused { message: "{e}" } }
      fail Refused {
        message: "\"{text}\" has a dot and no slash, so it could be either of two paths. "
          + "Write \"{split}\" if dots separate its names, or \"{path}\" if it's one name",
      }
    }

    path
  }

  fn fill(plan: TreePath, .._holes: ()) -> TreePath { plan }
}

pub data InvalidName { name: Text }

pub InvalidName is Shown {
  fn text(self) -> Text { "\"{@name}\" can't be a name in a path" }
}

// The path that contains all others.
pub fn TreePath.root() -> TreePath {
  claim result.name_list() == []

  TreePath { key: "/" }
}

// Splits the text into names. Separators that are doubled, or are at either end, are ignored.
pub fn TreePath.parse(text: Str, separator: Ascii = '/') -> TreePath fails InvalidName {
  spec written = names_in(text, separator)
  claim succeeds == every name in written { is_valid_name(name) }
  claim if succeeds { result.name_list() == written }

  var path = TreePath.root()
  for name in text.split(separator) {
    invariant path.name_list() + _rest.remaining().filter(part => part.size > 0) == written

    if not name.is_empty() { path = path.child(name) }
  }

  path
}

// The path that's exactly one level down, so it's safe to pass a name that came from outside.
pub fn TreePath.child(take self, name: Str) -> TreePath fails InvalidName {
  claim fails == not is_valid_name(name)
  claim if succeeds { result.name_list() == (old self).name_list() + [name.bytes] }

  if not is_name(name) { fail InvalidName { name } }

  proof child_has_names(@key, name)
  var key = take @key
  key.add(name)
  key.push('/')
  TreePath { key }
}

// If ".." were a name like any other, "/public/../secret" would inherit from "/public".
fn is_name(name: Str) -> Bool { name is not "" | "." | ".." and not name.has('/') }

pub spec fn is_valid_name(name: [u8]) -> Bool {
  name.size > 0 and name != "." and name != ".." and not name.has('/')
}

// The path that's one level up, or none for the root.
pub fn TreePath.parent(self) -> TreePath? {
  claim (result is none) == (self == TreePath.root())
  claim if result is some(parent) {
    every other: TreePath {
      other.contains(parent) == (other.contains(self) and other != self)
    }
  }

  claim if result is some(parent) {
    @name_list().size > 0 and parent.name_list() == @name_list()[..@name_list().size - 1]
  }

  slash = try @key.bytes[..@key.size - 1].find_last('/')
  proof parent_has_names(@key, slash)
  TreePath { key: @key[..slash + 1] }
}

// The path's names, from the top down.
pub fn TreePath.names(self) -> List<Str> {
  claim result == @name_list()

  @key.split('/').filter(name => not name.is_empty())
}

// What `names` returns, for claims to use.
pub spec fn TreePath.name_list(self) -> [[u8]] { names_in(@key, '/') }

// The parts of a text that are between separators, apart from the empty ones.
pub spec fn names_in(text: [u8], separator: u8) -> [[u8]] {
  opaque
  text.parts(separator).filter(part => part.size > 0)
}

// Whether the other path is this one, or is beneath it.
pub fn TreePath.contains(self, other: TreePath) -> Bool { other.key.starts_with(@key) }

// The path that's in the same place relative to the destination as this one is to the source.
internal fn TreePath.moved(self, source: TreePath, destination: TreePath) -> TreePath {
  proved require source.contains(self)
  claim result.key.bytes == destination.key.bytes + @key.bytes[source.key.size..]

  proof moved_has_names(@key, source.key, destination.key)
  TreePath { key: destination.key + @key[source.key.size..] }
}

// `moved` has the path's names, with the destination's in place of the source's at the start.
internal spec fn is_moved(
  path: TreePath,
  source: TreePath,
  destination: TreePath,
  moved: TreePath,
) -> Bool {
  source.name_list().is_prefix_of(path.name_list())
    and moved.name_list() == destination.name_list() + path.name_list()[source.name_list().size..]
}

// A path is its names and nothing else, and `contains` goes by whole names. So "/app" doesn't
// contain "/apple", and no two spellings of a path can have different settings.
pub proof fn paths_go_by_names(path: TreePath, other: TreePath) {
  claim path.contains(other) == path.name_list().is_prefix_of(other.name_list())
  claim (path == other) == (path.name_list() == other.name_list())
  claim every name in path.name_list() { is_valid_name(name) }

  prefixes_agree(path.key, other.key)
}

// So a path can be saved as text.
pub proof fn printed_path_reads_back(path: TreePath) { claim TreePath.parse(path.text()) == path }

// The paths are sorted, none comes twice, and each is followed at once by all those beneath it.
pub spec fn is_in_tree_order(listed: [TreePath]) -> Bool {
  opaque
  every later in 0..listed.size {
    every at in 0..later {
      listed[at] < listed[later]
        and not listed[later].contains(listed[at])
        and if listed[at].contains(listed[later]) {
          every between in at..later { listed[at].contains(listed[between]) }
        }
    }
  }
}

// The path that a key came from.
internal fn TreePath.of_key(take key: Text) -> TreePath {
  proved require is_key(key)

  TreePath { key }
}

internal spec fn is_key(key: [u8]) -> Bool {
  key.size > 0 and key[0] == '/' and key[key.size - 1] == '/' and spells_names(key)
}
