// Presents many stores as one tree of paths, through nested mounts, stacked layers and aliases.
//
// The table never touches a store. Calls that need to know what exists take a function
// kind_of(store, path), which says whether that's a file, a folder or nothing. If it fails, so does
// the call, with the same failure.
//
// A virtual path is written "/a/b". A path inside a store is written "a/b", and its top is "".

pub module

import ./src/changes {
  differ_only_at, has_extra, has_just_markers, ids_fit, layers_at, sets_marker,
}
import ./src/emptiness { has_nothing_to_lose }
import ./src/layer { Layer, Marker }
import ./src/layer_id { make_id }
import ./src/listing
import ./src/parsing { parse }
import ./src/path_map { PathMap }
import ./src/paths { Name, inner_text, parse_downward, parse_inner, virtual_text, walked }
import ./src/place { Place, locate }
import ./src/plan { keeps_to_write_layer }
import ./src/planning
import ./src/points { Points, inside_mount, is_busy, is_refused, leads_to_point, serving_stack }
import ./src/read_back { is_written, write_is_exposed }
import ./src/reverse { reads }
import ./src/store { meets_file, reports_folders }
import ./src/tree { Tree }
import ./src/writing {
  follows_parent, is_clear_above, is_editable, is_in_write_layer, is_read_only, receives,
  write_would_show,
}

pub type Access = layer.Access
pub type Destination = writing.Destination
pub type Entry = store.Entry
pub type Item = layer.Item
pub type Kind = store.Kind
pub type LayerId = layer_id.LayerId
pub type Location = plan.Location
pub type NewMarker = plan.NewMarker
pub type PathError = paths.PathError
pub type Plan = plan.Plan
pub type PlanError = planning.PlanError
pub type Step = plan.Step
pub type Steps = plan.Steps
pub type WriteError = writing.WriteError

// Why the table refused a change.
pub type TableError = layer_not_there(Text) | occupied(Text) | alias_loop(Text)

TableError is Shown {
  fn text(self) -> Text {
    match self {
      :layer_not_there(path) => "that layer isn't in the mount that serves {path}"
      :occupied(path) => "an alias can't share {path} with a mount or another alias"
      :alias_loop(path) => "an alias at {path} could lead back to itself"
    }
  }
}

pub type Table { tree: Tree, layers_made: Int }
  // An id never names a layer with another mount path, store or root than it was given for.
  claim ids_fit(@tree.points.entries)

pub fn Table.new() -> Table { Table { tree: Tree.new(), layers_made: 0 } }

spec fn Table.points(self) -> Points { @tree.points.entries }

// Whether a path has a ".." that leaves a mount, an alias or the top, or has a backslash, a NUL or
// a drive.
spec fn Table.refuses(self, path: Str) -> Bool { is_refused(@points(), path) }

// Whether a path is a mount or an alias, or leads to one, as it's written or through aliases.
spec fn Table.is_busy(self, path: Str) -> Bool {
  any names: List<Name> {
    names == walked(path.parts('/')) and is_busy(@points(), names)
  }
}

// Whether the text of a path leads to a place, once its "." and ".." and its aliases are followed.
spec fn Table.leads_to(self, path: Str, place: Place) -> Bool {
  any names: List<Name> {
    names == walked(path.parts('/'))
      and identical(place.stack, serving_stack(@points(), names))
      and place.inside == inside_mount(@points(), names)
      and place.ways.is_empty() != leads_to_point(@points(), names)
  }
}

// Returns where the text of a path leads.
fn Table.place_of(self, path: Str) -> Place fails PathError {
  claim fails == @refuses(path)
  claim if succeeds { @leads_to(path, result) }

  // No other place fits.
  claim every other: Place {
    if succeeds and @leads_to(path, other) {
      identical(other.stack, result.stack)
        and other.inside == result.inside
        and other.ways.is_empty() == result.ways.is_empty()
    }
  }

  locate(@tree, parse(@tree, path))
}

// Shows a store at a virtual path, or just the part of it that's under root. The new layer goes on
// top of those at that same path, unless beneath names one for it to go directly under. It starts
// with the hidden markers that you give it, which are paths from the mount point.
pub fn Table.mount(
  edit self,
  at: Str,
  store: Str,
  access: Access = :read_only,
  root: Str = "",
  beneath: LayerId? = none,
  markers: [Text] = [],
) -> ignorable LayerId fails PathError | TableError {
  claim if fails { identical(self, old self) }

  // The mount gains just this layer, and keeps its others in order.
  claim every point: List<Name> {
    if succeeds and point == walked(at.parts('/')) {
      stack = layers_at(@points(), point)
      differ_only_at((old self).points(), @points(), point) and any level, layer in stack {
        has_extra(stack, layers_at((old self).points(), point), level)
          and (if beneath is some(upper) {
            level > 0 and stack[level - 1].id == upper
          } else {
            level == 0
          })
          and layer.id == result
          and layer.store == store
          and layer.access == access
          and layer.root == walked(root.parts('/'))
          and has_just_markers(layer.markers, markers)
      }
    }
  }

  point = parse_downward(at)
  if @tree.is_alias(point) { fail TableError.occupied(at) }
  inner = parse_downward(root)
  id = make_id(@layers_made, point, store, inner)
  layer = Layer { id, store, root: inner, access, markers: parse_markers(markers) }
  var level = 0
  if beneath is some(upper) {
    (upper_point, upper_level) = @tree.find_layer(upper) else fail TableError.layer_not_there(at)
    if upper_point != point { fail TableError.layer_not_there(at) }
    level = upper_level + 1
  }

  @tree.add_layer(point, level, layer)
  @layers_made += 1
  id
}

fn parse_markers(texts: [Text]) -> PathMap<Marker> fails PathError {
  claim if succeeds { has_just_markers(result, texts) }

  var markers = PathMap<Marker>.new()
  for done, text in texts {
    invariant every key: List<Name> {
      markers.entries.has(key) == any path in texts[..done] { key == walked(path.parts('/')) }
    }

    markers.put(parse_downward(text), Marker {})
  }

  markers
}

// Removes a layer and its hidden markers. Returns false if it was already gone.
pub fn Table.unmount(edit self, layer: LayerId) -> ignorable Bool {
  claim result == any at, _ in (old self).points() {
    any gone in layers_at((old self).points(), at) { gone.id == layer }
  }

  claim result or identical(self, old self)

  // Its mount keeps its other layers in order, and goes away if there are none.
  claim if result {
    any at, _ in (old self).points() {
      stack = layers_at((old self).points(), at)
      differ_only_at((old self).points(), @points(), at)
        and @points().has(at) == (stack.size > 1)
        and any level, gone in stack {
          gone.id == layer and has_extra(stack, layers_at(@points(), at), level)
        }
    }
  }

  (point, level) = @tree.find_layer(layer) else return false
  @tree.remove_layer(point, level)
  true
}

// Makes a virtual path, and all that's under it, stand for another. The target is looked up afresh
// each time, so it needn't exist yet, and may be reached through other aliases.
pub fn Table.alias(edit self, at: Str, target: Str) fails PathError | TableError {
  claim if fails { identical(self, old self) }
  claim every point: List<Name> {
    if succeeds and point == walked(at.parts('/')) {
      differ_only_at((old self).points(), @points(), point)
        and not (old self).points().has(point)
        and @points().get(point) is some(:alias(names))
        and names == walked(target.parts('/'))
    }
  }

  point = parse_downward(at)
  if @tree.points.entries.has(point) { fail TableError.occupied(at) }
  if not @tree.add_alias(point, parse_downward(target)) { fail TableError.alias_loop(at) }
}

// Removes an alias. Returns false if there was none at exactly this path.
pub fn Table.unalias(edit self, at: Str) -> ignorable Bool fails PathError {
  claim if fails or not result { identical(self, old self) }
  claim every point: List<Name> {
    if succeeds and point == walked(at.parts('/')) {
      result == ((old self).points().get(point) is some(:alias(_)))
        and differ_only_at((old self).points(), @points(), point)
        and if result { not @points().has(point) }
    }
  }

  point = parse_downward(at)
  if not @tree.is_alias(point) { return false }
  @tree.remove_point(point)
  true
}

// Puts a hidden marker in a layer. That conceals a virtual path, and all that's under it, in the
// layers beneath. The layer's own items, higher layers and deeper mounts still show.
pub fn Table.hide(edit self, layer: LayerId, path: Str) fails PathError | TableError {
  claim (fails PathError) == (old self).refuses(path)
  claim if fails { identical(self, old self) }
  claim every names: List<Name> {
    if succeeds and names == walked(path.parts('/')) {
      sets_marker((old self).points(), @points(), layer, names, true)
    }
  }

  if not @set_marker(layer, parse(@tree, path), true) { fail TableError.layer_not_there(path) }
}

// Removes the layer's marker on exactly this path, if it has one.
pub fn Table.unhide(edit self, layer: LayerId, path: Str) fails PathError | TableError {
  claim (fails PathError) == (old self).refuses(path)
  claim if fails { identical(self, old self) }
  claim every names: List<Name> {
    if succeeds and names == walked(path.parts('/')) {
      sets_marker((old self).points(), @points(), layer, names, false)
    }
  }

  if not @set_marker(layer, parse(@tree, path), false) { fail TableError.layer_not_there(path) }
}

// Adds or removes a layer's marker on a path. Returns false if the layer doesn't serve that path.
fn Table.set_marker(edit self, id: LayerId, path: [Name], is_hidden: Bool) -> Bool {
  claim result or identical(self, old self)
  claim if result {
    sets_marker((old self).points(), @points(), id, path, is_hidden)
  }

  Place { point, stack, inside, .. } = locate(@tree, path)
  level = stack.find_where(layer => layer.id == id) else return false
  @tree.set_marker(point, level, inside, is_hidden)
  true
}

// Returns a layer's hidden markers as mount takes them, sorted by bytes, or none if it's gone.
pub fn Table.markers(self, layer: LayerId) -> List<Text>? {
  claim (result is none) == every at, _ in @points() {
    every other in layers_at(@points(), at) { other.id != layer }
  }

  claim if result is some(texts) {
    texts.is_sorted() and any at, _ in @points() {
      any listed in layers_at(@points(), at) {
        listed.id == layer
          and texts.size == listed.markers.entries.size
          and (every key, _ in listed.markers.entries {
            any text in texts { text == key.join("/") }
          })
          and every text in texts {
            any key, _ in listed.markers.entries { text == key.join("/") }
          }
      }
    }
  }

  (point, level) = try @tree.find_layer(layer)
  @tree.stack_at(point)[level].markers.entries.map((path, _) => inner_text(path)).sorted()
}

// Returns the stored item to read for a path, or none if there's nothing to read.
pub fn Table.resolve<E>(self, path: Str, kind_of: fn(Str, Str) -> Kind? fails E) -> Item?
    fails PathError | E {
  claim (fails PathError) == @refuses(path)

  // Whatever kind_of does, the item is under the root of a layer of the mount that serves the path.
  claim if succeeds and result is some(item) {
    any place: Place {
      @leads_to(path, place) and any layer in place.stack { layer.provides(item, place.inside) }
    }
  }

  // It's the item that shows there, and none if none does.
  claim every item: Item {
    if succeeds {
      (result == item) == any place: Place { @leads_to(path, place) and place.shows(item, kind_of) }
    }
  }

  // An item that nothing is in the way of is always found.
  claim every item: Item {
    if succeeds and (any place: Place { @leads_to(path, place) and place.exposes(item, kind_of) }) {
      result == item
    }
  }

  // What shows, in the terms that a reverse lookup is proved in.
  claim every store: Text {
    every inner: List<Name> {
      if succeeds {
        (result is some(item) and item.store == store and item.path == inner.join("/"))
          == any names: List<Name> {
            names == walked(path.parts('/')) and reads(@points(), names, store, inner, kind_of)
          }
      }
    }
  }

  @place_of(path).item(kind_of)
}

// Returns where to write a file, or create a folder, so that the path then resolves to it. That's
// in the mount's highest writable layer, where the caller creates any missing folders.
//
// With in_place, it's the item that shows there, if that's in a writable layer. Otherwise it's in
// the highest writable layer that has the parent folder and can take the write, if there is one.
pub fn Table.resolve_write<E>(
  self,
  path: Str,
  kind_of: fn(Str, Str) -> Kind? fails E,
  kind: Kind = :file,
  in_place: Bool = false,
) -> Destination fails PathError | WriteError | E {
  claim (fails PathError) == @refuses(path)

  // Whatever kind_of does, a write goes to a writable layer of the mount that serves the path, the
  // highest unless it's in place, and no file is put on the way to a deeper mount.
  claim if succeeds {
    any place: Place {
      @leads_to(path, place)
        and (any layer in place.stack { receives(layer, result, place.inside) })
        and (in_place or is_in_write_layer(place.stack, place.inside, result))
        and (kind == :folder or place.ways.is_empty())
    }
  }

  // Whatever kind_of does, editing in place what shows from a writable layer makes no second copy.
  claim if succeeds and in_place {
    any place: Place {
      @leads_to(path, place)
        and if is_editable(place.stack, place.inside, result.current) { result.is_current() }
    }
  }

  // Any other write in place goes to the highest layer that has its folder and can take it.
  claim if succeeds and in_place {
    any place: Place {
      @leads_to(path, place)
        and (is_editable(place.stack, place.inside, result.current)
          or follows_parent(place.stack, place.inside, result, kind, kind_of))
    }
  }

  claim if fails :not_mounted {
    any place: Place { @leads_to(path, place) and place.stack.is_empty() }
  }

  claim if fails :read_only {
    any place: Place { @leads_to(path, place) and is_read_only(place.stack) }
  }

  // No higher layer conceals what's written.
  claim if succeeds {
    any place: Place {
      @leads_to(path, place) and write_would_show(place.stack, place.inside, result, kind, kind_of)
    }
  }

  claim if succeeds and reports_folders(kind_of) {
    any place: Place {
      @leads_to(path, place) and is_clear_above(place.stack, place.inside, result, kind, kind_of)
    }
  }

  // It reports what the path reads as now, and never turns a file into a folder or the reverse.
  claim if succeeds and @resolve(path, kind_of) returns found { result.current == found } by {
    prove if @resolve(path, kind_of) returns some(item) { result.current == item }
    prove if @resolve(path, kind_of) returns none { result.current is none }
  }

  claim if succeeds and result.current is some(item) { item.kind == kind }
  claim if succeeds and kind_of(result.store, result.path) returns some(stored) { stored == kind }

  // The store has no file where a folder would have to be made, even above the layer's root.
  claim if succeeds {
    any inner: List<Name> {
      result.path == inner.join("/") and not meets_file(result.store, inner, kind_of)
    }
  }

  place = @place_of(path)
  if kind == :file and not place.ways.is_empty() { fail WriteError.folder_in_way }
  writing.destination(place.stack, place.inside, kind, in_place, kind_of)
}

// Once an accepted write is made, in place or not, the path resolves to what was written. before
// and after say what the stores hold at those two times, and inner is the names in the
// destination's path.
pub proof fn write_is_read_back<E>(
  table: Table,
  path: Str,
  target: Destination,
  inner: [Text],
  item: Item,
  before: fn(Str, Str) -> Kind? fails E,
  after: fn(Str, Str) -> Kind? fails E,
) {
  require (table.resolve_write(path, before, item.kind) returns ordinary and ordinary == target)
    or (table.resolve_write(path, before, item.kind, true) returns in_place and in_place == target)
  require item.store == target.store, item.path == target.path, item.layer == target.layer
  require target.path == inner.join("/"), every name in inner { paths.is_name(name) }
  require reports_folders(before), is_written(target.store, inner, item.kind, before, after)
  claim if table.resolve(path, after) returns found { found == item }

  prove every place: Place {
    if table.leads_to(path, place) { place.exposes(item, after) }
  } by {
    write_is_exposed(place.stack, place.inside, target, inner, item, before, after)
  }
}

// Returns how to remove a path. Unless whole_tree is set, a folder is refused if it lists anything,
// or its writable copy has a name that no path can reach. entries_of is as for list.
pub fn Table.plan_remove<E>(
  self,
  path: Str,
  kind_of: fn(Str, Str) -> Kind? fails E,
  entries_of: fn(Str, Str) -> List<Entry> fails E,
  whole_tree: Bool = false,
) -> Plan fails PathError | PlanError | E {
  claim (fails PathError) == @refuses(path)
  claim if not @refuses(path) { (fails :busy) == @is_busy(path) }

  // Whatever the stores say, the plan only changes the mount's highest writable layer.
  claim if succeeds {
    any names: List<Name> {
      names == walked(path.parts('/'))
        and keeps_to_write_layer(result, serving_stack(@points(), names))
    }
  }

  // Unless you ask for the whole tree, that layer has nothing inside the path to lose.
  claim if succeeds and not whole_tree {
    any place: Place {
      @leads_to(path, place) and has_nothing_to_lose(place.stack, place.inside, kind_of, entries_of)
    }
  }

  planning.removal(@tree, parse(@tree, path), whole_tree, kind_of, entries_of)
}

// Returns how to give a file or a whole tree a new path in the same mount. It makes any missing
// parents, and may replace a file with a file. entries_of is as for list, but a folder that was
// found in a listing is listed without asking kind_of.
pub fn Table.plan_rename<E>(
  self,
  old_path: Str,
  new_path: Str,
  kind_of: fn(Str, Str) -> Kind? fails E,
  entries_of: fn(Str, Str) -> List<Entry> fails E,
) -> Plan fails PathError | PlanError | E {
  spec has_bad_path = @refuses(old_path) or @refuses(new_path)

  claim (fails PathError) == has_bad_path
  claim if not has_bad_path { (fails :busy) == (@is_busy(old_path) or @is_busy(new_path)) }

  // Whatever the stores say, the plan only changes the mount's highest writable layer.
  claim if succeeds {
    any names: List<Name> {
      names == walked(old_path.parts('/'))
        and keeps_to_write_layer(result, serving_stack(@points(), names))
    }
  }

  planning.renaming(@tree, parse(@tree, old_path), parse(@tree, new_path), kind_of, entries_of)
}

// Says what's at a virtual path. A path that leads to a mount or an alias is always a folder, even
// if no store has one there for resolve to return.
pub fn Table.kind_at<E>(self, path: Str, kind_of: fn(Str, Str) -> Kind? fails E) -> Kind?
    fails PathError | E {
  claim (fails PathError) == @refuses(path)
  claim every kind: Kind {
    if succeeds {
      (result == kind) == any place: Place { @leads_to(path, place) and place.is_a(kind, kind_of) }
    }
  }

  @place_of(path).kind(kind_of)
}

// Returns what's visible in a virtual folder, sorted by the bytes of its names, or none if the path
// isn't a folder. entries_of(store, path) lists one folder of one store, in any order, and is only
// called where kind_of has reported a folder.
pub fn Table.list<E>(
  self,
  folder: Str,
  kind_of: fn(Str, Str) -> Kind? fails E,
  entries_of: fn(Str, Str) -> List<Entry> fails E,
) -> List<Entry>? fails PathError | E {
  claim (fails PathError) == @refuses(folder)

  listing.list(@tree, parse(@tree, folder), kind_of, entries_of)
}

// Returns every virtual path that resolves to a stored item, in sorted order. An item that's
// missing, hidden or covered has none. A merged folder's names belong to its highest copy.
pub fn Table.names_of<E>(
  self,
  store: Str,
  path: Str,
  kind_of: fn(Str, Str) -> Kind? fails E,
) -> List<Text> fails PathError | E {
  // Every name resolves forward to that same item.
  claim if succeeds {
    every name in result {
      not @refuses(name)
        and if @resolve(name, kind_of) returns found {
          found is some(item)
            and item.store == store
            and item.path == walked(path.parts('/')).join("/")
        }
    }
  }

  // No name is missed.
  claim every name: List<Name> {
    every inner: List<Name> {
      if succeeds
          and inner == walked(path.parts('/'))
          and reads(@points(), name, store, inner, kind_of) {
        any found in result { found.bytes == "/" + name.join("/") }
      }
    }
  }

  // So any text that resolves to the item is among them, in its plain spelling.
  claim every name: Text {
    if succeeds
        and @resolve(name, kind_of) returns some(item)
        and item.store == store
        and item.path == walked(path.parts('/')).join("/") {
      any found in result { found.bytes == "/" + walked(name.parts('/')).join("/") }
    }
  } by {
    prove any inner: List<Name> {
      any names: List<Name> {
        inner == walked(path.parts('/'))
          and names == walked(name.parts('/'))
          and reads(@points(), names, store, inner, kind_of)
      }
    }
  }

  names = reverse.names_of(@tree, store, parse_inner(path), kind_of)
  texts = names.map(name => virtual_text(name)).sorted()
  prove every text in texts {
    any name in names { paths.spells(text, name) }
  }

  prove every name in names {
    any text in texts { text.bytes == "/" + name.join("/") }
  }

  texts
}
