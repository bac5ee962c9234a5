// Why every lookup ends. One that followed an alias twice would have gone round a ring, so without
// a ring it runs out of aliases.

import ./paths { Name }
import ./points { Points, deepest_point, form_after, last_form_stays, next_form, real_path }

pub spec fn overlaps(a: [Name], b: [Name]) -> Bool { a.is_prefix_of(b) or b.is_prefix_of(a) }

pub spec fn target_of(points: Points, at: [Name]) -> [Name]? {
  if points.get(at) is some(:alias(target)) { target } else { none }
}

// Whether there's an alias at one path whose target is at, above or under the other.
spec fn may_lead(points: Points, from: [Name], to: [Name]) -> Bool {
  target_of(points, from) is some(target) and overlaps(target, to)
}

spec fn is_ring(points: Points, ring: [List<Name>]) -> Bool {
  not ring.is_empty() and every from in ring {
    any to in ring { may_lead(points, from, to) }
  }
}

pub spec fn has_no_ring(points: Points) -> Bool {
  opaque
  every ring: List<List<Name>> { not is_ring(points, ring) }
}

// A lookup can't follow more aliases than there are points.
pub proof fn aliases_run_out(points: Points, path: [Name]) {
  require has_no_ring(points)
  claim next_form(points, real_path(points, path)) is none

  if not follows_alias(points, path, points.size) { return }
  prove every hop in 0..=points.size { follows_alias(points, path, hop) } by {
    if not follows_alias(points, path, hop) { last_form_stays(points, path, hop, points.size) }
  }

  prove every later in 0..=points.size {
    every earlier in 0..later {
      point_at(points, path, earlier) != point_at(points, path, later)
    }
  } by {
    no_alias_twice(points, path, earlier, later)
  }

  pigeonhole(range_list(0, points.size + 1), hop => point_at(points, path, hop), points.keys())
}

spec fn follows_alias(points: Points, path: [Name], hop: Int) -> Bool {
  next_form(points, form_after(points, path, hop)) is not none
}

// The point that a lookup meets after following this many aliases.
spec fn point_at(points: Points, path: [Name], hop: Int) -> [Name] {
  form = form_after(points, path, hop)
  form[..(deepest_point(points, form) else 0)]
}

proof fn hop_may_lead(points: Points, path: [Name], hop: Int) {
  require hop >= 0, follows_alias(points, path, hop)
  claim points.has(point_at(points, path, hop))
  claim may_lead(points, point_at(points, path, hop), point_at(points, path, hop + 1))
}

// If a lookup met one alias twice, those that it followed in between would be a ring.
proof fn no_alias_twice(points: Points, path: [Name], earlier: Int, later: Int) {
  require has_no_ring(points), 0 <= earlier < later <= points.size
  require every hop in earlier..later { follows_alias(points, path, hop) }
  claim point_at(points, path, earlier) != point_at(points, path, later)

  if point_at(points, path, earlier) != point_at(points, path, later) { return }
  ring = range_list(earlier, later).map(hop => point_at(points, path, hop))
  prove every at in 0..ring.size {
    points.has(ring[at])
      and may_lead(points, ring[at], ring[if at + 1 < ring.size { at + 1 } else { 0 }])
  } by {
    hop_may_lead(points, path, earlier + at)
  }
}

// Only a new alias can make a ring.
pub proof fn no_alias_no_ring(before: Points, after: Points) {
  require has_no_ring(before)
  require every at, _ in after {
    target_of(after, at) is none or target_of(after, at) == target_of(before, at)
  }

  claim has_no_ring(after)
}

// Whether a target doesn't overlap a path, and every alias that it does overlap is in a set.
pub spec fn keeps_away(
  points: Points,
  target: [Name],
  from: [Name],
  reached: Set<List<Name>>,
) -> Bool {
  not overlaps(target, from) and every at, point in points {
    if point is :alias(_) and overlaps(target, at) { reached.has(at) }
  }
}

// Whether a set has all the aliases that a new one may lead to, and none of them leads back to it.
pub spec fn is_dead_end(
  points: Points,
  at: [Name],
  target: [Name],
  reached: Set<List<Name>>,
) -> Bool {
  keeps_away(points, target, at, reached) and every other in reached {
    target_of(points, other) is some(next) and keeps_away(points, next, at, reached)
  }
}

// A ring through a new alias would have to leave its dead end to get back to it.
pub proof fn dead_end_makes_no_ring(
  before: Points,
  after: Points,
  at: [Name],
  target: [Name],
  reached: Set<List<Name>>,
) {
  require has_no_ring(before), not before.has(at), is_dead_end(before, at, target, reached)
  require adds_alias(before, after, at, target)
  claim has_no_ring(after)

  prove every ring: List<List<Name>> { not is_ring(after, ring) } by {
    dead_end_is_in_no_ring(before, after, at, target, reached, ring)
  }
}

spec fn adds_alias(before: Points, after: Points, at: [Name], target: [Name]) -> Bool {
  target_of(after, at) == target and every other, _ in after {
    other == at or target_of(after, other) == target_of(before, other)
  }
}

proof fn dead_end_is_in_no_ring(
  before: Points,
  after: Points,
  at: [Name],
  target: [Name],
  reached: Set<List<Name>>,
  ring: [List<Name>],
) {
  require has_no_ring(before), not before.has(at), is_dead_end(before, at, target, reached)
  require adds_alias(before, after, at, target), ring.size <= Size.max_items()
  claim not is_ring(after, ring)

  if not is_ring(after, ring) { return }
  prove every other in ring {
    other == at
      or (target_of(before, other) is not none
        and target_of(after, other) == target_of(before, other))
  }

  if ring.has(at) {
    // The ring enters the dead end and can't leave it, so that part was a ring already.
    trapped = ring.filter(other => reached.has(other))
    prove every to in ring {
      if may_lead(after, at, to) { trapped.has(to) }
    }

    prove every from in trapped {
      every to in ring {
        if may_lead(after, from, to) { trapped.has(to) and may_lead(before, from, to) }
      }
    }

    prove is_ring(before, trapped)
  }
}
