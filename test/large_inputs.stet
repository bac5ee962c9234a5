// Times the table on large and awkward inputs, and checks each answer's size.

import overlay { Entry, Kind, Table }

// In every store, a name with a dot is a file and anything else is a folder.
fn kind_of(_store: Str, path: Str) -> Kind? {
  if path.has('.') { :file } else { :folder }
}

fn timed(
  title: Str,
  expected: Int,
  work: fn() -> Int fails overlay.PathError | overlay.PlanError | overlay.TableError | overlay.WriteError,
) {
  start = Clock.monotonic()
  count = work()
  if count != expected { panic("{title}: got {count}, and not {expected}") }
  Console.print("{(Clock.monotonic() - start).ms()} ms\t{title}")
}

// The old tree is in every store but the user's, and nothing is at the new path.
fn old_kind_of(store: Str, path: Str) -> Kind? {
  if path == "" or (store != "user" and path.starts_with("old")) {
    kind_of(store, path)
  } else {
    none
  }
}

fn numbered(count: Int, kind: Kind) -> List<Entry> {
  List.filled_by(count, n => Entry { name: if kind == :file { "{n}.png" } else { "{n}" }, kind })
}

// Counts the steps that rename a tree that's in each of several lower layers.
fn count_steps(layers: Int, entries_of: fn(Str, Str) -> List<Entry>) -> Int {
  var table = Table()
  for n in 0..layers { table.mount("/", "{n}") }
  table.mount("/", "user", :writable, markers: List.filled_by(100_000, n => "old/gone/{n}"))
  table.mount("/", "user", root: "patch", markers: List.filled_by(100_000, n => "other/{n}"))
  table.plan_rename("/old", "/new", old_kind_of, entries_of).step_count()
}

fn time_plans() {
  timed("renaming a folder of 100,000 files, each in 10 layers", 100_001, () => {
    count_steps(10, (_, _) => numbered(100_000, :file))
  })

  timed("renaming 100,000 folders of one file, spread over 100 layers", 200_001, () => {
    count_steps(100, (store, path) => if path == "old" {
      List.filled_by(1_000, n => Entry { name: "{store}-{n}", kind: :folder })
    } else {
      numbered(1, :file)
    })
  })

  timed("renaming 100,000 files, in a tree 200 folders deep", 100_200, () => {
    count_steps(2, (_, path) => {
      numbered(500, :file) + numbered(if path.count("/") < 199 { 1 } else { 0 }, :folder)
    })
  })

  timed("mounting and listing 1,000,000 markers", 1_000_000, () => {
    var table = Table()
    user = table.mount("/", "user", markers: List.filled_by(1_000_000, n => "art/{n}.png"))
    table.markers(user)?.size else 0
  })
}

// Counts the writes in place that go to a store, in a stack of writable layers where only the
// lowest has the file "old/a.png", and the lower half have its folder.
fn count_in_place(table: Table, path: Str, expected: Str) -> Int {
  var count = 0
  for _ in 0..100 {
    target = table.resolve_write(
      path,
      (store, inner) => match inner {
        "" => :folder
        "old" if store.starts_with("low") => :folder
        "old/a.png" if store == "low 0" => :file
        else => none
      },
      in_place: true,
    )
    if target.store == expected { count += 1 }
  }

  count
}

fn time_writes_in_place() {
  var table = Table()
  for n in 0..500 { table.mount("/", "low {n}", :writable) }
  for n in 0..499 { table.mount("/", "high {n}", :writable) }
  table.mount("/", "top", :writable, markers: ["old/gone.png"])
  timed("300 writes in place, in 1,000 writable layers", 300, () => {
    count_in_place(table, "/old/a.png", "low 0")
      + count_in_place(table, "/old/new.png", "low 499")
      + count_in_place(table, "/old/gone.png", "top")
  })
}

fn main() {
  var table = Table()
  table.mount("/", "base", :writable)
  timed("10,000 mounts, each with an alias", 10_000, () => {
    for n in 0..10_000 {
      table.mount("/mods/{n}", "mod {n}", :writable)
      table.alias("/links/{n}", "/mods/{n}")
    }

    table.list("/links", kind_of, (_, _) => [])?.size else 0
  })

  timed("1,000,000 reads through aliases", 1_000_000, () => {
    var found = 0
    for n in 0..1_000_000 {
      if table.resolve("/links/{n % 10_000}/art/ui/{n}.png", kind_of) is not none { found += 1 }
    }

    found
  })

  timed("1,000 reverse lookups", 2_000, () => {
    var names = 0
    for n in 0..1_000 {
      names += table.names_of("mod {n}", "art/a.png", kind_of).size
    }

    names
  })

  long = "/links/7/" + "a/".repeat(200_000) + "b/../".repeat(200_000) + "c.png"
  timed(
    "a read with 200,000 parent steps",
    400_005,
    () => table.resolve(long, kind_of)?.path.size else 0,
  )
  timed("a write to that path", 400_005, () => {
    table.resolve_write(long, (store, path) => if path.size < 20 {
      kind_of(store, path)
    } else {
      none
    }).path.size
  })

  var stacked = Table()
  for n in 0..100 { stacked.hide(stacked.mount("/", "{n}"), "/hidden") }
  timed("merging 100 layers of 10,000 names", 1_000_000, () => {
    entries = stacked.list("/", kind_of, (store, _) => List.filled_by(10_000, n => Entry {
      name: "{store}-{n}.png",
      kind: :file,
    }))

    entries?.size else 0
  })

  var chain = Table()
  chain.mount("/0", "base")
  timed("making and reversing a chain of 1,000 aliases", 1_001, () => {
    for n in 0..1_000 { chain.alias("/{n + 1}", "/{n}") }
    chain.names_of("base", "a.png", kind_of).size
  })

  time_writes_in_place()
  time_plans()
}
