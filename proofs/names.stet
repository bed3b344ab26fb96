// Why a key can stand for a list of names.

part of paths

spec fn key_of(names: [[u8]]) -> [u8] {
  claim result.size > 0 and result[0] == '/' and result[result.size - 1] == '/'

  last = names.last() else return ['/']
  key_of(names[..names.size - 1]) + last + ['/']
}

spec fn are_valid(names: [[u8]]) -> Bool {
  every name in names { is_valid_name(name) }
}

// The key has only valid names, with single slashes around them.
spec fn spells_names(key: [u8]) -> Bool {
  opaque
  are_valid(names_in(key, '/')) and key == key_of(names_in(key, '/'))
}

proof fn names_join(left: [u8], separator: u8, right: [u8]) {
  claim names_in(left + [separator] + right, separator)
    == names_in(left, separator) + names_in(right, separator)
}

proof fn one_name(name: [u8]) {
  require not name.has('/')
  claim names_in(name, '/') == if name.size > 0 { [name] } else { [] }
}

// No name reaches across the end of a key.
proof fn names_after_key(key: [u8], rest: [u8]) {
  require key.size > 0 and key[key.size - 1] == '/'
  claim names_in(key + rest, '/') == names_in(key, '/') + names_in(rest, '/')

  spec start = key[..key.size - 1]
  prove key == start + ['/']
}

proof fn key_has_names(names: [[u8]]) {
  require are_valid(names)
  claim names_in(key_of(names), '/') == names and is_key(key_of(names))

  one_name([])
  if names.last() is some(last) {
    above = names[..names.size - 1]
    key_has_names(above)
    names_after_key(key_of(above), last + ['/'])
  } else {
    names_join([], '/', [])
  }

  prove names_in(key_of(names), '/') == names
}

proof fn child_has_names(key: [u8], name: [u8]) {
  require is_key(key), is_valid_name(name)

  spec child = key + name + ['/']
  claim is_key(child) and names_in(child, '/') == names_in(key, '/') + [name]

  names = names_in(key, '/')
  key_has_names(names + [name])
}

// The last slash but one ends the parent's key.
proof fn parent_has_names(key: [u8], slash: Int) {
  require is_key(key), 0 <= slash < key.size - 1, key[slash] == '/'
  require every at in slash + 1..key.size - 1 { key[at] != '/' }

  spec names = names_in(key, '/')
  claim names.size > 0
    and is_key(key[..slash + 1])
    and names_in(key[..slash + 1], '/') == names[..names.size - 1]

  prove key == key_of(names) and are_valid(names)
  above = names[..names.size - 1]
  last = names[names.size - 1]
  key_has_names(above)
  prove key == key_of(above) + last + ['/']
}

proof fn key_starts_with_ancestor(above: [[u8]], names: [[u8]]) {
  require above.is_prefix_of(names)
  claim key_of(above).is_prefix_of(key_of(names))

  if above.size < names.size { key_starts_with_ancestor(above, names[..names.size - 1]) }
}

proof fn prefixes_agree(key: [u8], other: [u8]) {
  require is_key(key), is_key(other)

  spec names = names_in(key, '/')
  spec other_names = names_in(other, '/')
  claim key.is_prefix_of(other) == names.is_prefix_of(other_names)

  // A key ends with a slash, so what follows it can't lengthen its last name.
  if key.is_prefix_of(other) {
    prove other == key + other[key.size..]
    names_after_key(key, other[key.size..])
  }

  if names.is_prefix_of(other_names) { key_starts_with_ancestor(names, other_names) }
}

proof fn printed_has_names(names: [[u8]]) {
  require are_valid(names)
  claim names_in(names.join("/"), '/') == names
  claim names_in(['/'] + names.join("/"), '/') == names

  one_name([])
  names_join([], '/', names.join("/"))
  if names.last() is some(last) {
    above = names[..names.size - 1]
    one_name(last)
    if above.size > 0 {
      printed_has_names(above)
      prove names.join("/") == above.join("/") + ['/'] + last
      names_join(above.join("/"), '/', last)
    }
  }
}

proof fn keys_join(above: [[u8]], rest: [[u8]]) {
  claim key_of(above + rest) == key_of(above) + key_of(rest)[1..]

  if rest.size > 0 { keys_join(above, rest[..rest.size - 1]) }
}

// Swapping the start of a key for another key swaps those names, and keeps the rest.
proof fn moved_has_names(key: [u8], source: [u8], destination: [u8]) {
  require is_key(key), is_key(source), is_key(destination), source.is_prefix_of(key)

  spec moved = destination + key[source.size..]
  spec rest = names_in(key[source.size..], '/')
  claim is_key(moved)
  claim names_in(key, '/') == names_in(source, '/') + rest
  claim names_in(moved, '/') == names_in(destination, '/') + rest

  prove key == source + key[source.size..]
  names_after_key(source, key[source.size..])
  names_after_key(destination, key[source.size..])
  keys_join(names_in(source, '/'), rest)
  keys_join(names_in(destination, '/'), rest)
  prove key[source.size..] == key_of(rest)[1..]
}

// Moving a path by its names gives the key that a step would move its setting to.
internal proof fn moving_goes_by_names(source: TreePath, destination: TreePath) {
  claim every path: TreePath {
    every moved: TreePath {
      if is_moved(path, source, destination, moved) {
        source.contains(path)
          and moved.key.bytes == destination.key.bytes + path.key.bytes[source.key.size..]
      }
    }
  } by {
    prefixes_agree(source.key, path.key)
    moved_has_names(path.key, source.key, destination.key)
  }
}
