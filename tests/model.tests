// A slow, plain version of the rules in SPEC.md and NOTES.md, which calls none of the package's
// code.

// Both of the longer names start with the short one. "a-" sorts before "a/", and "ab" after it.
pub table Name | spelling: Str {
  short        | "a"
  dashed       | "a-"
  longer       | "ab"
}

pub type Place = List<Name> where it.size <= 3
pub type Color = red | blue
pub type Action = set(Color) | block | pin(Color) | clear
pub data Edit { place: Place, action: Action }
pub type Change = plain(Edit) | remove(Place) | move(Place, Place)
pub type Refused = beneath_source | occupied

// The last action on each path, which is a list of names.
pub data Model { actions: Map<List<Text>, Action> = Map() }

pub fn names_of(place: Place) -> List<Text> { place.map(name => "{name.spelling}") }

pub fn Edit.names(self) -> List<Text> { names_of(@place) }

pub fn Model.apply(edit self, an_edit: Edit) { @actions[an_edit.names()] = an_edit.action }

pub fn Model.change(edit self, change: Change) {
  match change {
    :plain(an_edit) => @apply(an_edit)
    :remove(place) => @actions.retain((names, _) => not names.starts_with(names_of(place)))
    :move(source, destination) => @move(names_of(source), names_of(destination))
  }
}

fn Model.move(edit self, source: [Text], destination: [Text]) {
  if source == destination { return }
  if destination.starts_with(source) { fail Refused.beneath_source }

  var moved = Map<List<Text>, Action>()
  for names, action in @actions {
    if action is :clear { continue }
    if names.starts_with(source) {
      moved[destination + names[source.size..]] = action
    } else if names.starts_with(destination) {
      fail Refused.occupied
    } else {
      moved[names] = action
    }
  }

  @actions = moved
}

pub fn Model.action_at(self, names: [Text]) -> Action { @actions.get(names) else :clear }

// "The shallowest pin wins, and otherwise the nearest setting or barrier decides."
pub fn Model.decider(self, names: [Text]) -> List<Text>? {
  for depth in 0..=names.size {
    if @action_at(names[..depth]) is :pin(_) { return names[..depth] }
  }

  for depth in reverse 0..=names.size {
    if @action_at(names[..depth]) is not :clear { return names[..depth] }
  }

  none
}

pub fn Model.value(self, names: [Text]) -> Color? {
  match @action_at(try @decider(names)) {
    :set(color) | :pin(color) => color
    :block | :clear => none
  }
}

pub fn is_spared(names: [Text], sparing: [Place]) -> Bool {
  sparing.any(place => names.starts_with(names_of(place)))
}

// Clears each setting that isn't spared, if that changes no value. The deepest go first, so that
// it's an overruled setting that goes, and not the pin above it.
pub fn Model.tidy(edit self, sparing: [Place]) {
  edited = @actions.keys()
  for names in edited.sorted_by(names => -names.size) {
    if is_spared(names, sparing) { continue }
    var without = copy self
    without.actions[names] = :clear
    if edited.all(other => without.value(other) == @value(other)) { @actions[names] = :clear }
  }
}

// The paths that are worth looking at: each one that's edited, all those above it, and a child of
// each of those that's never mentioned.
pub fn probes(edits: [Edit]) -> List<List<Text>> {
  probes_around(edits.map(an_edit => an_edit.names()))
}

pub fn probes_around(edited: [List<Text>]) -> List<List<Text>> {
  var found = Set<List<Text>>()
  for names in edited {
    for depth in 0..=names.size {
      found.add(names[..depth])
      found.add(names[..depth] + ["unmentioned"])
    }
  }

  found.keys()
}

pub const actions: List<Action> = [:set(:red), :set(:blue), :block, :pin(:red), :pin(:blue), :clear]

// Every way to set up a chain of three paths, with a gap in it, and a branch beside them.
pub fn small_worlds() -> List<List<Edit>> {
  worlds_on([[], [:short], [:short, :short, :short], [:longer]])
}

// Every way to take one action on each of these places.
pub fn worlds_on(places: [Place]) -> List<List<Edit>> {
  var worlds: List<List<Edit>> = [[]]
  for place in places {
    worlds = worlds.flat_map(edits => actions.map(action => edits + [Edit { place, action }]))
  }

  worlds
}
