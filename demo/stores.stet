// Stores on a real disk, where each is a folder inside one top folder. Copy this file to start your
// own.

import io
import overlay { Entry, Kind, Plan, Step }
import system

// An io.Folder never follows a symbolic link. One could lead past a marker, out of a layer's root
// or into a read-only store.
pub data Folders { top: io.Folder }

// Lends a call the two functions that a table asks its questions by. They're closures, so they can
// be passed on but not stored.
pub fn Folders.lend<T, E>(
  self,
  call: fn(
    fn(Str, Str) -> Kind? fails io.Error,
    fn(Str, Str) -> List<Entry> fails io.Error,
  ) -> T fails E,
) -> T fails E {
  call((store, inner) => @kind_of(store, inner), (store, inner) => @entries_of(store, inner))
}

pub fn Folders.kind_of(self, store: Str, inner: Str) -> Kind? {
  stat = @top.stat(Visit(@top).exact_path(store, inner)) catch io.Error { reason: :link, .. } {
    return none
  }

  kind_in(try stat)
}

// A link, a pipe or a device gets a name that no path can reach. So the table leaves it out of
// listings, but knows that its folder isn't empty.
pub fn Folders.entries_of(self, store: Str, inner: Str) -> List<Entry> {
  @top.list(Visit(@top).exact_path(store, inner)).map(entry => match kind_in(entry.stat) {
    some(kind) => Entry { name: entry.name, kind }
    none => Entry { name: "{entry.name}\0", kind: :file }
  })
}

pub fn Folders.read(self, store: Str, inner: Str) -> Text {
  @top.read_text(Visit(@top).exact_path(store, inner))
}

pub fn Folders.save(self, store: Str, inner: Str, text: Str) {
  path = Visit(@top).exact_path(store, inner)
  @top.make_folders(path.cut_last('/').0)
  @top.save(path, text)
}

pub fn Folders.take_steps(self, plan: Plan) {
  var visit = Visit(@top)
  for step in plan.steps() { visit.take_step(step) }
}

fn kind_in(stat: io.Stat) -> Kind? {
  match stat.kind {
    :file => :file
    :folder => :folder
    else => none
  }
}

// One use of the disk, such as a read or all of a plan's steps. It remembers which paths are
// spelled exactly, so that each step needn't list a large folder again. Others may change the disk
// between uses, so a visit isn't kept for the next.
type Visit { top: read io.Folder, exact: Set<Text> = Set() }

fn Visit.new(top: io.Folder) -> Visit { Visit { top } }

fn Visit.take_step(edit self, step: Step) {
  match step {
    :make_folder(at) => {
      path = @exact_path(at.store, at.path)
      @top.make_folders(path)
    }
    :copy_file(source, target) => {
      from = @exact_path(source.store, source.path)
      to = @exact_path(target.store, target.path)
      @top.copy_file(from, to)
    }
    :move(source, target) => {
      from = @exact_path(source.store, source.path)
      to = @exact_path(target.store, target.path)
      @top.rename(from, to)
    }
    :remove(at) => {
      path = @exact_path(at.store, at.path)
      @top.remove_tree(path)
    }
  }
}

// Returns an item's path on the disk, and fails if the disk would take one of its names for
// another. That would get past a marker or a deeper mount, so every use of the disk starts here.
fn Visit.exact_path(edit self, store: Str, inner: Str) -> Text {
  path: Text = if inner == "" { store } else { "{store}/{inner}" }

  // Escapes can stand for a character's bytes, and even a new name would be listed without them.
  if system.decode_file_name(system.raw_name_bytes(path)) != path {
    fail @top.error(path, :invalid)
  }

  // A disk may ignore case, or how accents are encoded. Only its listings have the real names.
  var opened: io.Folder? = none
  for name in path.split('/') {
    folder = opened else @top
    here = folder.name_of(name)
    stat = folder.stat(name) else {
      @exact.add(here)  // If a step makes it, that's how it will be spelled.
      break
    }

    if not @exact.has(here) {
      @exact.extend(folder.list_names().map(real => folder.name_of(real)))
    }

    if not @exact.has(here) { fail folder.error(name, :invalid) }
    if stat.kind != :folder { break }
    opened = folder.subfolder(name)
  }

  path
}
