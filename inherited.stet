// A map over hierarchical paths, in which a path inherits the nearest value from above.
//
// The shallowest pin on a path or above it wins. Otherwise the nearest value or barrier decides.

pub module

import sorted { SortedMap }

import ./paths

pub type TreePath = paths.TreePath
pub type InvalidName = paths.InvalidName

// What's set on one path.
pub type Setting<V> =
  | value(V)  // Inherited until a deeper setting takes over.
  | barrier   // Leaves no value until a deeper setting takes over.
  | pin(V)    // Overrules every deeper setting.

// The value that a path gets if this setting decides it.
pub fn Setting.given(self) -> read V? {
  match self {
    :value(value) | :pin(value) => value
    :barrier => none
  }
}

// A setting, and the path that it's on.
pub data Entry<V> { path: TreePath, setting: Setting<V> }

pub type PathMap<V: Equal + Copy + Owned> { settings: SortedMap<Text, Setting<V>> }

pub fn PathMap.new() -> PathMap<V> { PathMap { settings: SortedMap.new() } }

// The path's effective value.
pub fn PathMap.get(self, path: TreePath) -> read V? {
  from self

  (try @settings.get(try @deciding_key(path))).given()
}

// The setting that decides the path's value, and where it is. It's none if nothing is set on the
// path or above it.
pub fn PathMap.lookup(self, path: TreePath) -> Entry<V>? {
  key = try @deciding_key(path)
  Entry { path: TreePath.of_key(key), setting: try @settings.get(key) }
}

fn PathMap.deciding_key(self, path: TreePath) -> Str? {
  from path

  var nearest: Str? = none
  for at, byte in path.key.bytes {
    if byte != '/' { continue }
    key = path.key[..at + 1]
    setting = @settings.get(key) else continue
    if setting is :pin(_) { return key }
    nearest = key
  }

  nearest
}

// What's set on this very path, even if a pin overrules it.
pub fn PathMap.setting_at(self, path: TreePath) -> read Setting<V>? {
  from self

  @settings.get(path.key)
}

// All the settings, each followed by those beneath it.
pub fn PathMap.entries(self) -> List<Entry<V>> {
  @settings.iter().map((key, setting) => Entry { path: TreePath.of_key(key), setting })
}

// Gives the path a value, which the paths beneath it inherit.
pub fn PathMap.set(edit self, path: TreePath, take value: V) { @put(path, :value(value)) }

// Stops the path, and those beneath it, from inheriting anything but a pin from above.
pub fn PathMap.block(edit self, path: TreePath) { @put(path, :barrier) }

// Gives the path a value that overrules the settings beneath it. They're kept, and apply again once
// the pin is cleared or replaced.
pub fn PathMap.pin(edit self, path: TreePath, take value: V) { @put(path, :pin(value)) }

// Removes the path's own setting, if it has one.
pub fn PathMap.clear(edit self, path: TreePath) { @put(path, none) }

// Replaces the path's own setting, or removes it if given none. Every edit goes through here.
pub fn PathMap.put(edit self, path: TreePath, take setting: Setting<V>?) {
  match take setting {
    some(given) => _ = @settings.put(path.key, given)
    none => _ = @settings.remove(path.key)
  }
}
