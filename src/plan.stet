// What a caller has to do to carry out a removal or a rename.

import ./paths { Name, inner_text }
import ./stack { Layer, LayerId }

// A path inside a store.
pub data Location { store: Text, path: Text }

// A copy or a move goes from its first location to its second, and may replace a file with a file.
// A move or a removal takes all that's in a folder. Each step's parent exists by then.
pub type Step =
  | make_folder(Location)
  | copy_file(Location, Location)
  | move(Location, Location)
  | remove(Location)

// The arguments for a call of hide.
pub data NewMarker { layer: LayerId, path: Text }

// A step without its old and new paths. Spelling those out for every step at once would let one
// long path take memory in proportion to its square.
pub type Action =
  | remove
  | move
  | make_parent(Size)  // This many names on the way to the new path, from the store's top.
  | make_folder(List<Name>)  // These names lead on from the new path.
  | copy_file(Size, List<Name>)  // And the copy is from the layer at this level.

data Spot { store: Text, inner: List<Name> }

fn Spot.location(self, rest: [Name] = []) -> Location {
  Location { store: @store, path: inner_text(@inner + rest) }
}

// Take the steps in order, and then add the marker.
pub type Plan {
  pub readonly marker: NewMarker?,
  actions: List<Action>,
  // Each layer's place for the old path, and the writable layer's level and place for the new one.
  sources: List<Spot>,
  level: Size,
  target: Spot,
}

// A removal's target is its source.
internal fn make_plan(
  stack: [Layer],
  level: Size,
  source: [Name],
  target: [Name],
  take actions: List<Action>,
  take marker: NewMarker?,
) -> Plan {
  Plan {
    marker,
    actions,
    sources: stack.map(layer => Spot { store: layer.store, inner: layer.root + source }),
    level,
    target: Spot { store: stack[level].store, inner: stack[level].root + target },
  }
}

pub fn Plan.step_count(self) -> Size { @actions.size }

// Gives the steps in order, for a loop. Call list() on the result to have them all at once.
pub fn Plan.steps(self) -> Steps { Steps { plan: self, done: 0 } }

fn Plan.step(self, action: Action) -> Step {
  match action {
    :remove => :remove(@sources[@level].location())
    :move => :move(@sources[@level].location(), @target.location())
    :make_parent(size) => :make_folder(Spot { ..@target, inner: @target.inner[..size] }.location())
    :make_folder(rest) => :make_folder(@target.location(rest))
    :copy_file(level, rest) => :copy_file(@sources[level].location(rest), @target.location(rest))
  }
}

pub type Steps { plan: read Plan, done: Size }

pub Steps is Iterator {
  fn next(edit self) -> Step? {
    step = @plan.step(try @plan.actions.get(@done))
    @done += 1
    step
  }
}
