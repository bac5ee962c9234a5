// How the calls treat the functions that they're given. Each question may be a trip to a disk.

import overlay { Entry, Kind, PlanError, Table, WriteError }
import ./world { World }

type Call = read | write | write_in_place | kind | list | reverse

// Makes a call about a path, and tells ask of each question. A reverse lookup is of store 0.
fn make_call<E>(world: World, call: Call, path: Str, ask: fn(Text) fails E) {
  match call {
    :read => _ = world.table.resolve(path, (store, inner) => kind_of(world, store, inner, ask))
    :write | :write_in_place => {
      _ = world.table.resolve_write(
        path,
        (store, inner) => kind_of(world, store, inner, ask),
        in_place: call == :write_in_place,
      ) catch WriteError(_) {}
    }
    :kind => _ = world.table.kind_at(path, (store, inner) => kind_of(world, store, inner, ask))
    :list => {
      _ = world.table.list(
        path,
        (store, inner) => kind_of(world, store, inner, ask),
        (store, inner) => world.stores.entries_of(store, inner),
      )
    }
    :reverse =>
      _ = world.table.names_of("0", path, (store, inner) => kind_of(world, store, inner, ask))
  }
}

fn kind_of<E>(world: World, store: Str, inner: Str, ask: fn(Text) fails E) -> Kind? fails E {
  ask("{store}:{inner}")
  world.stores.kind_of(store, inner)
}

type Depth = Int where 0 <= it <= 20

// A layer whose store has one line of folders, which may end in a file.
type Line { depth: Depth, ends_in_file: Bool, is_writable: Bool }

fn stack_of(lines: [Line]) -> World {
  var world = World([])
  for n, line in lines {
    inner = "/a".repeat(line.depth).trim_prefix("/")
    expect world.stores.create("{n}", inner, if line.ends_in_file { :file } else { :folder })
    world.table.mount("/", "{n}", if line.is_writable { :writable } else { :read_only })
  }

  world
}

fn count_questions(world: World, call: Call, path: Str) -> Map<Text, Int> {
  var counts = Map<Text, Int>()
  make_call(world, call, path, question => counts.increment(question))
  counts
}

test "no call asks the same question more than a few times" (lines: [Line; 4], depth: Depth) {
  world = stack_of(lines)
  for call in Call.all {
    // A write in place chooses a layer first, which may ask twice more: once for the parent
    // folder, and once for what's in the way above it.
    limit = if call == :write_in_place { 4 + 2 } else { 4 }
    expect count_questions(world, call, "/a".repeat(depth)).all((_, count) => count <= limit)
  }
}

data Offline { question: Text }

// If a failure were taken for a missing item, what that item conceals would show.
test "whichever question fails, the call fails in the same way" (lines: [Line; 4], depth: Depth) {
  var world = stack_of(lines)
  path = "/a".repeat(depth)
  world.table.mount("{path}/deeper", "0")
  for call in Call.all {
    for asked in [path, "{path}/a"] {
      for failing, _ in count_questions(world, call, asked) {
        expect make_call(world, call, asked, question => {
          if question == failing { fail Offline { question } }
        }) fails Offline { question: failing }
      }
    }
  }
}

test "a listing fails if any layer's does" {
  var table = Table()
  for store in ["lower", "upper"] { table.mount("/", store) }
  failing = each("lower", "upper")
  expect table.list(
    "/",
    (_, _) => :folder,
    (store, _) => {
      if store == failing { fail Offline { question: store } }
      [Entry { name: "a", kind: :file }]
    },
  ) fails Offline { question: failing }
}

type Change = remove | remove_tree | rename

// Asks for a plan, and counts each question and each listing. One of them may be made to fail.
fn make_plan(world: World, change: Change, path: Str, failing: Str? = none) -> List<(Text, Int)> {
  var asked = Map<Text, Int>(), listed = Map<Text, Int>()
  if change == :rename {
    _ = world.table.plan_rename(
      path,
      "{path.cut_last('/').0}/b/c",
      (store, inner) => kind_of(
        world,
        store,
        inner,
        question => note(edit asked, question, failing),
      ),
      (store, inner) => entries_of(
        world,
        store,
        inner,
        question => note(edit listed, question, failing),
      ),
    ) catch PlanError(_) {}
  } else {
    _ = world.table.plan_remove(
      path,
      (store, inner) => kind_of(
        world,
        store,
        inner,
        question => note(edit asked, question, failing),
      ),
      (store, inner) => entries_of(
        world,
        store,
        inner,
        question => note(edit listed, question, failing),
      ),
      whole_tree: change == :remove_tree,
    ) catch PlanError(_) {}
  }

  asked.map((question, count) => (question, count)) + listed.map((folder, count) => (folder, count))
}

fn note(edit counts: Map<Text, Int>, question: Str, failing: Str?) {
  if question == failing { fail Offline { question } }
  counts.increment(question)
}

fn entries_of<E>(world: World, store: Str, inner: Str, ask: fn(Text) fails E) -> List<Entry>
    fails E {
  ask("list {store}:{inner}")
  world.stores.entries_of(store, inner)
}

test "a plan asks each question a few times, and fails with any" (lines: [Line; 4], depth: Depth) {
  var world = stack_of(lines)
  path = "/a".repeat(depth)

  // These markers are looked at, but are in the way of nothing.
  world.table.mount("/", "top", markers: ["{path}/z", "{path.cut_last('/').0}/b/c/z"])
  for change in Change.all {
    for (question, count) in make_plan(world, change, path) {
      expect count <= if question.starts_with("list") { 1 } else { 6 }
      expect make_plan(world, change, path, question) fails Offline { question }
    }
  }
}
