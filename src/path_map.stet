// A map whose keys are paths, which can find the deepest key on the way to any path.

import ./paths { Name }

// No key has more names than depth, so a search costs no more for a very long path. It only hashes
// the prefixes of a size that some key has had, so one very long key doesn't make it quadratic.
pub type PathMap<V: Owned> {
  pub readonly entries: Map<List<Name>, V> = Map(),
  pub readonly depth: Size = 0,
  sizes: Set<Size> = Set(),
}
  claim every key, _ in @entries { key.size <= @depth and @sizes.has(key.size) }

pub fn PathMap.new() -> PathMap<V> { PathMap {} }

pub fn PathMap.put(edit self, key: [Name], take value: V) {
  @depth = max(@depth, key.size)
  @sizes.add(key.size)
  @entries[copy key] = value
}

pub fn PathMap.get(self, key: [Name]) -> edit V? { @entries.get(key) }

pub fn PathMap.has(self, key: [Name]) -> Bool {
  claim result == @entries.has(key)

  key.size <= @depth and @sizes.has(key.size) and @entries.has(key)
}

pub fn PathMap.remove(edit self, key: [Name]) -> ignorable V? { @entries.swap_remove(key) }

// Returns how many names of the path make up the deepest key that it starts with.
pub fn PathMap.deepest(self, path: [Name]) -> Size? {
  claim if result is some(size) { size <= path.size and @entries.has(path[..size]) }
  claim every size in 0..=path.size {
    if @entries.has(path[..size]) { result is some(found) and size <= found }
  }

  for size in reverse 0..min(path.size, @depth) + 1 {
    if @sizes.has(size) and @entries.has(path[..size]) { return size }
  }

  none
}
