// A batch's steps, and how they're taken one at a time, on a map or on a sketch of one.

part of inherited

// One of the changes in a batch.
pub type Step<V> =
  | set(TreePath, V)
  | block(TreePath)
  | pin(TreePath, V)
  | clear(TreePath)
  | remove(TreePath)          // Clears the path, and all those beneath it.
  | move(TreePath, TreePath)  // Takes the settings on and beneath the first path to the second.

// Takes the steps until one is refused, with no report.
fn PathMap.run(edit self, take steps: List<Step<V>>) fails Refusal {
  claim if succeeds { (old self).accepts(old steps, end: (old steps).size) }
  claim if succeeds { @is_result_of(old self, old steps) }
  claim if fails refusal { (old self).is_refused_by(refusal, old steps) }

  for position, step in take steps {
    invariant @is_result_of(old self, (old steps)[..position])

    if step is :move(source, destination) and @objection(source, destination) is some(reason) {
      fail Refusal { position, source, destination, reason }
    }

    @perform(step)
  }
}

// Why this move would be refused, if it would be.
fn PathMap.objection(self, source: TreePath, destination: TreePath) -> RefusalReason? {
  claim if source == destination {
    result is none
  } else if source.contains(destination) {
    result == :beneath_source
  } else if @is_occupied(source, destination) {
    result == :occupied
  } else {
    result is none
  }

  if source == destination { return none }
  if source.contains(destination) { return :beneath_source }

  within = sorted.with_prefix(@settings.iter(), destination.key)
  are_moving = within.map((key, _) => key.starts_with(source.key))
  proof @prefix_finds_occupants(source, destination, are_moving)
  if are_moving.has(false) { :occupied } else { none }
}

fn PathMap.perform(edit self, take step: Step<V>) {
  proved require if step is :move(source, destination) { not @is_occupied(source, destination) }
  claim @is_step_from(old self, old step)

  match take step {
    :set(path, value) => @store(path, :value(value))
    :block(path) => @store(path, :barrier)
    :pin(path, value) => @store(path, :pin(value))
    :clear(path) => @store(path, none)
    :remove(top) => _ = @take_subtree(top)
    :move(source, destination) => if source != destination { @move_subtree(source, destination) }
  }
}

// All the settings are taken out first, since one may be going to where another is now.
fn PathMap.move_subtree(edit self, source: TreePath, destination: TreePath) {
  proved require source != destination and not @is_occupied(source, destination)
  claim @is_step_from(old self, :move(source, destination))

  taken = @take_subtree(source)
  spec all = taken
  spec emptied = self
  for at, entry in take taken {
    invariant every key: List<u8> {
      if destination.key.bytes.is_prefix_of(key) and any done in 0..at {
        all[done].path.key.bytes == source.key.bytes + key[destination.key.size..]
      } {
        identical(@stored(key), (old self).stored(source.key.bytes + key[destination.key.size..]))
      } else {
        identical(@stored(key), emptied.stored(key))
      }
    }

    Entry { path, setting } = take entry
    @store(path.moved(source, destination), setting)
  }
}

// Removes the settings on the top and beneath it, and returns them.
fn PathMap.take_subtree(edit self, top: TreePath) -> List<Entry<V>> {
  claim @is_step_from(old self, :remove(top))
  claim every entry in result {
    top.contains(entry.path) and identical((old self).stored(entry.path.key), some(entry.setting))
  }

  claim every key: List<u8> {
    identical(@stored(key), (old self).stored(key))
      or any entry in result { entry.path.key.bytes == key }
  }

  outline = @outline(top)
  var taken = List<Entry<V>>()
  for at, path in outline.paths {
    invariant every done in outline.paths[..at] { @stored(done.key) is none }
    invariant every entry in taken {
      top.contains(entry.path) and identical((old self).stored(entry.path.key), some(entry.setting))
    }

    invariant every key: List<u8> {
      identical(@stored(key), (old self).stored(key))
        or @stored(key) is none and any entry in taken { entry.path.key.bytes == key }
    }

    if @store(path, none) is some(setting) { taken.push(Entry { path, setting }) }
  }

  taken
}
