// How the calls treat the functions that they're given. Each question may be a trip to a disk.

import overlay { Entry, PlanError, Table, WriteError }
import ../test/calls { Arguments, Call }
import ./world { World }

const lookups: List<Call> = [:read, :kind, :list, :reverse, :write_file, :write_in_place]
const plans: List<Call> = [:remove, :remove_tree, :rename_from]

data Offline { question: Text }

// Makes a call about a path, and counts each question and each listing. One of them may be made to
// fail. A reverse lookup is of store 0.
fn count_questions(world: World, call: Call, path: Str, failing: Str? = none) -> Map<Text, Int> {
  var table = copy world.table, asked = Map<Text, Int>(), listed = Map<Text, Int>()
  _ = call.make(
    edit table,
    path,
    Arguments { store: "0", other_path: beside(path), layer: none },
    (store, inner) => {
      note(edit asked, "{store}:{inner}", failing)
      world.stores.kind_of(store, inner)
    },
    (store, inner) => {
      note(edit listed, "list {store}:{inner}", failing)
      world.stores.entries_of(store, inner)
    },
  ) catch WriteError(_) | PlanError(_) {}

  for folder, count in listed { asked[folder] = count }
  asked
}

fn note(edit counts: Map<Text, Int>, question: Str, failing: Str?) {
  if question == failing { fail Offline { question } }
  counts.increment(question)
}

// The path that another is renamed to.
fn beside(path: Str) -> Text { "{path.cut_last('/').0}/b/c" }

type Depth = Int where 0 <= it <= 20

// A layer whose store has one line of folders, which may end in a file.
type Line { depth: Depth, ends_in_file: Bool, is_writable: Bool }

fn stack_of(lines: [Line]) -> World {
  var world = World([])
  for n, line in lines {
    inner = "/a".repeat(line.depth).trim_prefix("/")
    expect world.stores.create("{n}", inner, if line.ends_in_file { :file } else { :folder })
    world.table.mount("/", "{n}", if line.is_writable { :writable } else { :read_only })
  }

  world
}

test "no call asks the same question more than a few times" (lines: [Line; 4], depth: Depth) {
  world = stack_of(lines)
  for call in lookups {
    // A write in place chooses a layer first, which may ask twice more: once for the parent
    // folder, and once for what's in the way above it.
    limit = if call == :write_in_place { 4 + 2 } else { 4 }
    expect count_questions(world, call, "/a".repeat(depth)).all((_, count) => count <= limit)
  }
}

// If a failure were taken for a missing item, what that item conceals would show.
test "whichever question fails, the call fails in the same way" (lines: [Line; 4], depth: Depth) {
  var world = stack_of(lines)
  path = "/a".repeat(depth)
  world.table.mount("{path}/deeper", "0")
  for call in lookups {
    for asked in [path, "{path}/a"] {
      for failing, _ in count_questions(world, call, asked) {
        expect count_questions(world, call, asked, failing) fails Offline { question: failing }
      }
    }
  }
}

test "a listing fails if any layer's does" {
  var table = Table()
  for store in ["lower", "upper"] { table.mount("/", store) }
  failing = each("lower", "upper")
  expect table.list(
    "/",
    (_, _) => :folder,
    (store, _) => {
      if store == failing { fail Offline { question: store } }
      [Entry { name: "a", kind: :file }]
    },
  ) fails Offline { question: failing }
}

test "a plan asks each question a few times, and fails with any" (lines: [Line; 4], depth: Depth) {
  var world = stack_of(lines)
  path = "/a".repeat(depth)

  // These markers are looked at, but are in the way of nothing.
  world.table.mount("/", "top", markers: ["{path}/z", "{beside(path)}/z"])
  for call in plans {
    for question, count in count_questions(world, call, path) {
      expect count <= if question.starts_with("list") { 1 } else { 6 }
      expect count_questions(world, call, path, question) fails Offline { question }
    }
  }
}
