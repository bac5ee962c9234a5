// Reads a virtual path, in which it's the mounts and aliases that say where a ".." is allowed.

import ./paths {
  Name, PathError, has_bad_step, stays_inside, step_out_counts, steps_out_of, walked,
}
import ./place { locate }
import ./points { Points, escapes, is_busy, is_point, is_refused, leads_on, off_the_way }
import ./tree { Tree }

// Reads a path whose parent steps each have to stay inside the mount or alias that they start in.
pub fn parse(tree: Tree, path: Str) -> List<Name> fails PathError {
  spec steps = path.parts('/')

  claim never panics
  claim terminates
  claim fails == is_refused(tree.points.entries, path)
  claim if fails :escapes(_) { escapes(tree.points.entries, path) }
  claim if fails :bad_name(_) { has_bad_step(steps) }
  claim if succeeds { result == walked(steps) }

  // Once a path has entered a mount or an alias, it ends inside it.
  claim every point: List<Name> {
    every at in 0..=steps.size {
      if succeeds and point == walked(steps[..at]) and is_point(tree.points.entries, point) {
        point.is_prefix_of(result)
      }
    }
  }

  prove every at in 0..=steps.size {
    steps_out_of(steps, walked(steps[..at])) or walked(steps[..at]).is_prefix_of(walked(steps))
  } by {
    stays_inside(steps, at)
  }

  var trail = Trail { tree }
  spec var done = 0
  for part in path.split('/') {
    invariant 0 <= done <= steps.size and _rest.remaining() == steps[done..]
    invariant identical(trail.tree, tree) and trail.names == walked(steps[..done])
    invariant not has_bad_step(steps[..done])
    invariant every folder: List<Name> {
      if steps_out_of(steps[..done], folder) {
        not folder.is_empty() and not is_point(tree.points.entries, folder)
      }
    }

    prove part == steps[done]
    proof if part == ".." { step_out_counts(steps, done) }
    prove steps[..done + 1][..done] == steps[..done]
    spec done += 1
    if part == ".." {
      if not trail.leave() { fail :escapes(path) }
    } else if part != "" and part != "." {
      trail.enter(Name.of(part) else fail :bad_name(path))
    }
  }

  trail.into_names()
}

// What a parent step needs to know of a folder's place.
data Junction { is_point: Bool, ways: List<read Set<Name>>, folder: ProofOnly<List<Name>> }

spec fn Junction.is_right(self, points: Points) -> Bool {
  @is_point == is_point(points, @folder) and every name: Name {
    if leads_on(points, @folder, name) {
      any way in @ways { way.has(name) }
    }
  }
}

fn junction_at(tree: Tree, folder: [Name]) -> Junction {
  from tree
  claim never panics
  claim terminates
  claim result.folder == folder and result.is_right(tree.points.entries)

  place = locate(tree, folder)
  Junction { is_point: place.is_point, ways: place.ways, folder: proof_only(folder) }
}

// Follows a path down and up the tree, and knows at each parent step whether it leaves a point.
// Looking the whole folder up each time would make a path cost the square of its length. So only a
// folder that's a point or leads to one is looked up, and only once.
type Trail {
  tree: read Tree,
  names: List<Name> = [],
  // The folders that have been looked up, and where a name led from each, by their positions.
  junctions: List<Junction> = [],
  moves: Map<(Size, Name), Size> = Map(),
  // The junction of each folder from the top down, as far as a parent step has needed them.
  passed: List<Size?> = [],
}
  claim every junction in @junctions { junction.is_right(@tree.points.entries) }
  claim every (from, name), to in @moves {
    from < @junctions.size
      and to < @junctions.size
      and @junctions[to].folder == @junctions[from].folder + [name]
  }
  claim @passed.size <= @names.size + 1
  claim every size, at in @passed {
    stands_for(@tree.points.entries, @junctions, at, @names[..size])
  }

// Whether this is the position of a folder's junction, or none for a folder that doesn't need one.
spec fn stands_for(points: Points, junctions: [Junction], at: Size?, folder: [Name]) -> Bool {
  if at is some(position) {
    position < junctions.size and junctions[position].folder == folder
  } else {
    not is_busy(points, folder)
  }
}

fn Trail.enter(edit self, take name: Name) { @names.push(name) }

fn Trail.into_names(take self) -> List<Name> { @names }

// Takes a parent step, unless that would leave a point or the top.
fn Trail.leave(edit self) -> Bool {
  claim identical(@tree, old @tree)
  claim result != ((old @names).is_empty() or is_point(@tree.points.entries, old @names))
  claim if result { @names == (old @names)[..(old @names).size - 1] }

  if @names.is_empty() { return false }
  while @passed.size <= @names.size {
    decreases @names.size + 1 - @passed.size

    @pass_folder()
  }

  if @passed.pop() is some(some(at)) and @junctions[at].is_point { return false }
  _ = @names.pop()
  true
}

// Finds the junction of the first folder that hasn't been passed.
fn Trail.pass_folder(edit self) {
  proved require @passed.size <= @names.size
  claim identical(@tree, old @tree) and @names == old @names
  claim @passed.size == old @passed.size + 1

  size = @passed.size
  if size == 0 {
    @passed.push(@junctions.size)
    @junctions.push(junction_at(@tree, []))
    return
  }

  name = @names[size - 1]
  proof off_the_way(@tree.points.entries, @names[..size - 1], name)
  if @passed[size - 1] is some(from) and @junctions[from].ways.any(way => way.has(name)) {
    to = @moves.get_or_insert((from, name), @junctions.size)
    if to == @junctions.size { @junctions.push(junction_at(@tree, @names[..size])) }
    @passed.push(to)
  } else {
    @passed.push(none)
  }
}
