// Finds the ring that a new alias would close, and proves that every lookup then ends. One that
// followed an alias twice would have gone round a ring, so without a ring it runs out of aliases.

import ./branches { Branches, has_every_step, has_step }
import ./path_map { PathMap }
import ./paths { Name }
import ./points { Point, Points, deepest_point, form_after, last_form_stays, next_form, real_path }

// Whether a new alias would close a ring in which each one's target overlaps the next one's path.
// That covers a lookup that never ends, and a folder inside itself, whose items would have endless
// names. It gives no credit to a mount that breaks the ring, since that may be unmounted.
pub fn would_loop(points: PathMap<Point>, branches: Branches, at: [Name], target: [Name]) -> Bool {
  proved require has_every_step(branches, points.entries)
  claim result or any reached: Set<List<Name>> { is_dead_end(points.entries, at, target, reached) }

  var waiting: List<List<Name>> = [target], seen = Set<List<Name>>()
  while waiting.pop() is some(path) {
    invariant waiting.has(target) or keeps_away(points.entries, target, at, seen)
    invariant every alias in seen {
      target_of(points.entries, alias) is some(next)
        and (waiting.has(next) or keeps_away(points.entries, next, at, seen))
    }

    if path.starts_with(at) or at.starts_with(path) { return true }
    spec seen_before = seen
    spec waiting_before = waiting
    others = overlapping(points, branches, path)
    for done, other in others {
      invariant every alias in seen_before { seen.has(alias) }
      invariant every next in waiting_before { waiting.has(next) }
      invariant every alias in seen {
        seen_before.has(alias)
          or (target_of(points.entries, alias) is some(next) and waiting.has(next))
      }

      invariant every alias in others[..done] {
        target_of(points.entries, alias) is none or seen.has(alias)
      }

      if points.get(other) is some(:alias(next)) and seen.add(other) { waiting.push(next) }
    }

    prove keeps_away(points.entries, path, at, seen)
  }

  prove is_dead_end(points.entries, at, target, seen)
  false
}

// Returns the folders on the way to a path that are shallow enough to be points, the path itself,
// and the branches and points under it.
fn overlapping(points: PathMap<Point>, branches: Branches, path: [Name]) -> List<List<Name>> {
  proved require has_every_step(branches, points.entries)
  claim every at, _ in points.entries {
    if overlaps(path, at) { result.has(at) }
  }

  var found = List.filled_by(min(path.size, points.depth + 1), size => copy path[..size])
  var waiting: List<List<Name>> = [path]
  prove every at, _ in points.entries {
    if overlaps(path, at) {
      if at.size < path.size { found[at.size] == at } else { waiting[0].is_prefix_of(at) }
    }
  }

  while waiting.pop() is some(folder) {
    invariant every at, _ in points.entries {
      if overlaps(path, at) {
        found.has(at) or any above in waiting { above.is_prefix_of(at) }
      }
    }

    spec waiting_before = waiting
    if branches.get(folder) is some(names) {
      for name in names {
        invariant every above in waiting_before { waiting.has(above) }
        invariant every done in names { _rest.has(done) or waiting.has(folder + [done]) }

        waiting.push(folder + [name])
      }
    }

    prove every at, _ in points.entries {
      if folder.is_prefix_of(at) and folder.size < at.size {
        has_step(branches, at[..folder.size], at[folder.size])
          and waiting.has(folder + [at[folder.size]])
          and (folder + [at[folder.size]]).is_prefix_of(at)
      }
    }

    found.push(folder)
  }

  found
}

spec fn overlaps(a: [Name], b: [Name]) -> Bool { a.is_prefix_of(b) or b.is_prefix_of(a) }

spec fn target_of(points: Points, at: [Name]) -> [Name]? {
  if points.get(at) is some(:alias(target)) { target } else { none }
}

// Whether there's an alias at one path whose target is at, above or under the other.
spec fn may_lead(points: Points, from: [Name], to: [Name]) -> Bool {
  target_of(points, from) is some(target) and overlaps(target, to)
}

spec fn is_ring(points: Points, ring: [List<Name>]) -> Bool {
  not ring.is_empty() and every from in ring {
    any to in ring { may_lead(points, from, to) }
  }
}

pub spec fn has_no_ring(points: Points) -> Bool {
  opaque
  every ring: List<List<Name>> { not is_ring(points, ring) }
}

// A lookup can't follow more aliases than there are points.
pub proof fn aliases_run_out(points: Points, path: [Name]) {
  require has_no_ring(points)
  claim next_form(points, real_path(points, path)) is none

  if not follows_alias(points, path, points.size) { return }
  prove every hop in 0..=points.size { follows_alias(points, path, hop) } by {
    if not follows_alias(points, path, hop) { last_form_stays(points, path, hop, points.size) }
  }

  prove every later in 0..=points.size {
    every earlier in 0..later {
      point_at(points, path, earlier) != point_at(points, path, later)
    }
  } by {
    no_alias_twice(points, path, earlier, later)
  }

  pigeonhole(range_list(0, points.size + 1), hop => point_at(points, path, hop), points.keys())
}

spec fn follows_alias(points: Points, path: [Name], hop: Int) -> Bool {
  next_form(points, form_after(points, path, hop)) is not none
}

// The point that a lookup meets after following this many aliases.
spec fn point_at(points: Points, path: [Name], hop: Int) -> [Name] {
  form = form_after(points, path, hop)
  form[..(deepest_point(points, form) else 0)]
}

proof fn hop_may_lead(points: Points, path: [Name], hop: Int) {
  require hop >= 0, follows_alias(points, path, hop)
  claim points.has(point_at(points, path, hop))
  claim may_lead(points, point_at(points, path, hop), point_at(points, path, hop + 1))
}

// If a lookup met one alias twice, those that it followed in between would be a ring.
proof fn no_alias_twice(points: Points, path: [Name], earlier: Int, later: Int) {
  require has_no_ring(points), 0 <= earlier < later <= points.size
  require every hop in earlier..later { follows_alias(points, path, hop) }
  claim point_at(points, path, earlier) != point_at(points, path, later)

  if point_at(points, path, earlier) != point_at(points, path, later) { return }
  ring = range_list(earlier, later).map(hop => point_at(points, path, hop))
  prove every at in 0..ring.size {
    points.has(ring[at])
      and may_lead(points, ring[at], ring[if at + 1 < ring.size { at + 1 } else { 0 }])
  } by {
    hop_may_lead(points, path, earlier + at)
  }
}

// Only a new alias can make a ring.
pub proof fn no_alias_no_ring(before: Points, after: Points) {
  require has_no_ring(before)
  require every at, _ in after {
    target_of(after, at) is none or target_of(after, at) == target_of(before, at)
  }

  claim has_no_ring(after)
}

// Whether a target doesn't overlap a path, and every alias that it does overlap is in a set.
spec fn keeps_away(points: Points, target: [Name], from: [Name], reached: Set<List<Name>>) -> Bool {
  not overlaps(target, from) and every at, point in points {
    if point is :alias(_) and overlaps(target, at) { reached.has(at) }
  }
}

// Whether a set has all the aliases that a new one may lead to, and none of them leads back to it.
pub spec fn is_dead_end(
  points: Points,
  at: [Name],
  target: [Name],
  reached: Set<List<Name>>,
) -> Bool {
  keeps_away(points, target, at, reached) and every other in reached {
    target_of(points, other) is some(next) and keeps_away(points, next, at, reached)
  }
}

// A ring through a new alias would have to leave its dead end to get back to it.
pub proof fn dead_end_makes_no_ring(
  before: Points,
  after: Points,
  at: [Name],
  target: [Name],
  reached: Set<List<Name>>,
) {
  require has_no_ring(before), not before.has(at), is_dead_end(before, at, target, reached)
  require adds_alias(before, after, at, target)
  claim has_no_ring(after)

  prove every ring: List<List<Name>> { not is_ring(after, ring) } by {
    dead_end_is_in_no_ring(before, after, at, target, reached, ring)
  }
}

spec fn adds_alias(before: Points, after: Points, at: [Name], target: [Name]) -> Bool {
  target_of(after, at) == target and every other, _ in after {
    other == at or target_of(after, other) == target_of(before, other)
  }
}

proof fn dead_end_is_in_no_ring(
  before: Points,
  after: Points,
  at: [Name],
  target: [Name],
  reached: Set<List<Name>>,
  ring: [List<Name>],
) {
  require has_no_ring(before), not before.has(at), is_dead_end(before, at, target, reached)
  require adds_alias(before, after, at, target), ring.size <= Size.max_items()
  claim not is_ring(after, ring)

  if not is_ring(after, ring) { return }
  prove every other in ring {
    other == at
      or (target_of(before, other) is not none
        and target_of(after, other) == target_of(before, other))
  }

  if ring.has(at) {
    // The ring enters the dead end and can't leave it, so that part was a ring already.
    trapped = ring.filter(other => reached.has(other))
    prove every to in ring {
      if may_lead(after, at, to) { trapped.has(to) }
    }

    prove every from in trapped {
      every to in ring {
        if may_lead(after, from, to) { trapped.has(to) and may_lead(before, from, to) }
      }
    }

    prove is_ring(before, trapped)
  }
}
