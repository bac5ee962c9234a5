// What a caller has to do to carry out a removal or a rename.

import ./layer { Layer }
import ./layer_id { LayerId }
import ./paths { Name, inner_text }
import ./stack { is_write_level }

// A path inside a store.
pub data Location { store: Text, path: Text }

// A copy or a move goes from its first location to its second, and may replace a file with a file.
// A move or a removal takes all that's in a folder. Each step's parent exists by then.
pub type Step =
  | make_folder(Location)
  | copy_file(Location, Location)
  | move(Location, Location)
  | remove(Location)

// Whether a location is at or under a layer's root.
spec fn is_inside(at: Location, layer: Layer) -> Bool {
  at.store == layer.store and any inner: List<Name> {
    at.path == inner.join("/") and layer.root.is_prefix_of(inner)
  }
}

spec fn is_above(at: Location, layer: Layer) -> Bool {
  at.store == layer.store
    and any size in 0..layer.root.size { at.path == layer.root[..size].join("/") }
}

// Whether a step changes nothing outside a layer, unless it makes a folder above its root.
spec fn Step.keeps_to(self, layer: Layer) -> Bool {
  match self {
    :make_folder(at) => is_inside(at, layer) or is_above(at, layer)
    :copy_file(_, target) => is_inside(target, layer)
    :move(source, target) => is_inside(source, layer) and is_inside(target, layer)
    :remove(at) => is_inside(at, layer)
  }
}

// The arguments for a call of hide.
pub data NewMarker { layer: LayerId, path: Text }

// A step without its old and new paths. Spelling those out for every step at once would let one
// long path take memory in proportion to its square.
pub type Action =
  | remove
  | move
  | make_parent(Size)  // This many names on the way to the new path, from the store's top.
  | make_folder(List<Name>)  // These names lead on from the new path.
  | copy_file(Size, List<Name>)  // And the copy is from the layer at this level.

data Spot { store: Text, inner: List<Name> }

fn Spot.location(self, rest: [Name] = []) -> Location {
  claim result.store == @store
  claim any inner: List<Name> { inner == @inner + rest and result.path == inner.join("/") }

  Location { store: @store, path: inner_text(@inner + rest) }
}

spec fn Spot.is_in(self, layer: Layer) -> Bool {
  @store == layer.store and layer.root.is_prefix_of(@inner)
}

// Take the steps in order, and then add the marker.
pub type Plan {
  pub readonly marker: NewMarker?,
  actions: List<Action>,
  // Each layer's place for the old path, and the writable layer's level and place for the new one.
  sources: List<Spot>,
  level: Size,
  target: Spot,
}

// Whether each step keeps to the highest writable layer of a stack, and any marker is in it too.
pub spec fn keeps_to_write_layer(plan: Plan, stack: [Layer]) -> Bool {
  any level, layer in stack {
    is_write_level(stack, level)
      and (if plan.marker is some(marker) { marker.layer == layer.id })
      and plan.is_aimed_at(layer)
  }
}

// Steps.next claims that each step of such a plan keeps to the layer.
spec fn Plan.is_aimed_at(self, layer: Layer) -> Bool {
  @target.is_in(layer) and @sources.get(@level) is some(source) and source.is_in(layer)
}

// A removal's target is its source.
internal fn make_plan(
  stack: [Layer],
  level: Size,
  source: [Name],
  target: [Name],
  take actions: List<Action>,
  take marker: NewMarker?,
) -> Plan {
  claim result.is_aimed_at(stack[level]) and identical(result.marker, old marker)

  Plan {
    marker,
    actions,
    sources: stack.map(layer => Spot { store: layer.store, inner: layer.root + source }),
    level,
    target: Spot { store: stack[level].store, inner: stack[level].root + target },
  }
}

pub fn Plan.step_count(self) -> Size { @actions.size }

// Gives the steps in order, for a loop. Call list() on the result to have them all at once.
pub fn Plan.steps(self) -> Steps {
  claim identical(result.plan, self)

  Steps { plan: self, done: 0 }
}

fn Plan.step(self, action: Action) -> Step {
  claim every layer: Layer {
    if @is_aimed_at(layer) { result.keeps_to(layer) }
  }

  match action {
    :remove => :remove(@sources[@level].location())
    :move => :move(@sources[@level].location(), @target.location())
    :make_parent(size) => :make_folder(Spot { ..@target, inner: @target.inner[..size] }.location())
    :make_folder(rest) => :make_folder(@target.location(rest))
    :copy_file(level, rest) => :copy_file(@sources[level].location(rest), @target.location(rest))
  }
}

pub type Steps { plan: read Plan, done: Size }

pub Steps is Iterator {
  fn next(edit self) -> Step? {
    claim identical(@plan, old @plan)
    claim every layer: Layer {
      if result is some(step) and @plan.is_aimed_at(layer) { step.keeps_to(layer) }
    }

    step = @plan.step(try @plan.actions.get(@done))
    @done += 1
    step
  }
}
