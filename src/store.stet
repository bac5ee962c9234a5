// The questions that are put to a store, and what claims can say about its answers.

import ./paths { Name, inner_text }

pub type Kind = file | folder

// A name in a folder.
pub data Entry { name: Text, kind: Kind }

fn stored_kind<E>(store: Str, inner: [Name], kind_of: fn(Str, Str) -> Kind? fails E) -> Kind?
    fails E {
  claim every path: Text {
    if succeeds and path == inner.join("/") and kind_of(store, path) returns kind { result == kind }
  }

  kind_of(store, inner_text(inner))
}

// How far a walk toward a path got: how many folders it passed, and whether a file then stopped it.
pub data Way { folders: Size, ends_at_file: Bool }

// Asks about each folder on the way to a path, from the top, until one is missing or is a file.
pub fn walk_toward<E>(path: [Name], kind_at: fn([Name]) -> Kind? fails E) -> Way fails E {
  for size in 0..path.size {
    kind = kind_at(path[..size])
    if kind != :folder { return Way { folders: size, ends_at_file: kind == :file } }
  }

  Way { folders: path.size, ends_at_file: false }
}

// Whether a store has an item of this kind at a path.
pub spec fn holds<E>(
  store: Str,
  inner: [Name],
  kind: Kind,
  kind_of: fn(Str, Str) -> Kind? fails E,
) -> Bool {
  opaque
  any names: List<Name> {
    any path: Text {
      names == inner
        and path == names.join("/")
        and kind_of(store, path) returns some(stored)
        and stored == kind
    }
  }
}

pub proof fn answer_is_held<E>(
  store: Str,
  names: List<Name>,
  path: Text,
  kind_of: fn(Str, Str) -> Kind? fails E,
) {
  require path == names.join("/")
  claim if kind_of(store, path) returns some(kind) { holds(store, names, kind, kind_of) }
}

// Whether the stores report the folders that lead to each file.
pub spec fn reports_folders<E>(kind_of: fn(Str, Str) -> Kind? fails E) -> Bool {
  opaque
  every store: Text {
    every inner: List<Name> {
      if holds(store, inner, :file, kind_of) {
        every size in 0..inner.size { holds(store, inner[..size], :folder, kind_of) }
      }
    }
  }
}

// Whether a walk from the top of a store toward a path meets a file before it gets there.
pub spec fn meets_file<E>(
  store: Str,
  inner: [Name],
  kind_of: fn(Str, Str) -> Kind? fails E,
) -> Bool {
  any size in 0..inner.size {
    stored_kind(store, inner[..size], kind_of) returns some(:file)
      and every above in 0..size { stored_kind(store, inner[..above], kind_of) returns some(_) }
  }
}

// Walks toward a path from the top of a store. Unlike a read, a write depends on what's above a
// layer's root, since it may have to make those folders.
pub fn stored_way<E>(store: Str, inner: [Name], kind_of: fn(Str, Str) -> Kind? fails E) -> Way
    fails E {
  claim if succeeds and not result.ends_at_file { not meets_file(store, inner, kind_of) }

  walk_toward(inner, folder => stored_kind(store, folder, kind_of))
}
