// Follows a path down and up the tree, and knows at each parent step whether it leaves a point.
// Looking the whole folder up each time would make a path cost the square of its length. So only a
// folder that's a point or leads to one is looked up, and only once.

import ./paths { Name }
import ./points { Points, is_busy, is_point, leads_on, off_the_way }
import ./tree { Tree }

// What a parent step needs to know of a folder's place.
data Junction { is_point: Bool, ways: List<read Set<Name>>, folder: ProofOnly<List<Name>> }

spec fn Junction.is_right(self, points: Points) -> Bool {
  @is_point == is_point(points, @folder) and every name: Name {
    if leads_on(points, @folder, name) {
      any way in @ways { way.has(name) }
    }
  }
}

fn junction_at(tree: Tree, folder: [Name]) -> Junction {
  from tree
  claim never panics
  claim terminates
  claim result.folder == folder and result.is_right(tree.points.entries)

  place = tree.locate(folder)
  Junction { is_point: place.is_point, ways: place.ways, folder: proof_only(folder) }
}

pub type Trail {
  pub readonly tree: read Tree,
  pub readonly names: List<Name> = [],
  // The folders that have been looked up, and where a name led from each, by their positions.
  junctions: List<Junction> = [],
  moves: Map<(Size, Name), Size> = Map(),
  // The junction of each folder from the top down, as far as a parent step has needed them.
  passed: List<Size?> = [],
}
  claim every junction in @junctions { junction.is_right(@tree.points.entries) }
  claim every (from, name), to in @moves {
    from < @junctions.size
      and to < @junctions.size
      and @junctions[to].folder == @junctions[from].folder + [name]
  }
  claim @passed.size <= @names.size + 1
  claim every size, at in @passed {
    stands_for(@tree.points.entries, @junctions, at, @names[..size])
  }

// Whether this is the position of a folder's junction, or none for a folder that doesn't need one.
spec fn stands_for(points: Points, junctions: [Junction], at: Size?, folder: [Name]) -> Bool {
  if at is some(position) {
    position < junctions.size and junctions[position].folder == folder
  } else {
    not is_busy(points, folder)
  }
}

pub fn Trail.new(tree: Tree) -> Trail { Trail { tree } }

pub fn Trail.enter(edit self, take name: Name) { @names.push(name) }

pub fn Trail.into_names(take self) -> List<Name> { @names }

// Takes a parent step, unless that would leave a point or the top.
pub fn Trail.leave(edit self) -> Bool {
  claim identical(@tree, old @tree)
  claim result != ((old @names).is_empty() or is_point(@tree.points.entries, old @names))
  claim if result { @names == (old @names)[..(old @names).size - 1] }

  if @names.is_empty() { return false }
  while @passed.size <= @names.size {
    decreases @names.size + 1 - @passed.size

    @pass_folder()
  }

  if @passed.pop() is some(some(at)) and @junctions[at].is_point { return false }
  _ = @names.pop()
  true
}

// Finds the junction of the first folder that hasn't been passed.
fn Trail.pass_folder(edit self) {
  proved require @passed.size <= @names.size
  claim identical(@tree, old @tree) and @names == old @names
  claim @passed.size == old @passed.size + 1

  size = @passed.size
  if size == 0 {
    @passed.push(@junctions.size)
    @junctions.push(junction_at(@tree, []))
    return
  }

  name = @names[size - 1]
  proof off_the_way(@tree.points.entries, @names[..size - 1], name)
  if @passed[size - 1] is some(from) and @junctions[from].ways.any(way => way.has(name)) {
    to = @moves.get_or_insert((from, name), @junctions.size)
    if to == @junctions.size { @junctions.push(junction_at(@tree, @names[..size])) }
    @passed.push(to)
  } else {
    @passed.push(none)
  }
}
