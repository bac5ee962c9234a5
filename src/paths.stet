// Turns the text of a path into a list of names, so that each path has only one spelling.

// One step down into a folder. No list of these can lead upward.
pub type Name = Text where is_name(it)

pub type PathError = escapes(Text) | bad_name(Text)

PathError is Shown {
  fn text(self) -> Text {
    match self {
      :escapes(path) => "{path} has a .. that isn't allowed to step out of its folder"
      :bad_name(path) => "{path} has a backslash, a NUL or a drive in it"
    }
  }
}

// Some stores take a backslash as a separator, or stop reading at a NUL. Either could smuggle a
// parent step past us, as in `..\secret`. On Windows, a drive such as "C:" leaves the store too.
pub fn is_name(text: Str) -> Bool {
  // Every inner path is made of names, so none of them has a drive.
  claim if result { not is_drive(text) }

  text != ""
    and text != "."
    and text != ".."
    and text.bytes.all(byte => byte != '/' and byte != '\\' and byte != 0)
    and not (text.get(1) == ':' and text[0].is_letter())
}

// Where the steps between a path's slashes lead from the top, if none is refused.
pub spec fn walked(steps: [[u8]]) -> [[u8]] {
  step = steps.last() else return []
  before = walked(steps[..steps.size - 1])
  if step == ".." { return before[..max(before.size - 1, 0)] }
  if step == "" or step == "." { before } else { before + [step] }
}

pub spec fn has_bad_step(steps: [[u8]]) -> Bool {
  any step in steps { step.has('\\') or step.has(0) or is_drive(step) }
}

// Whether Windows would take a name as a drive, or as a path on one.
spec fn is_drive(name: [u8]) -> Bool {
  name.size >= 2 and name[1] == ':' and ('a' <= name[0] <= 'z' or 'A' <= name[0] <= 'Z')
}

// Whether one of the steps is a ".." that's taken in this folder.
pub spec fn steps_out_of(steps: [[u8]], folder: [[u8]]) -> Bool {
  claim if result { steps.has("..") }

  step = steps.last() else return false
  before = steps[..steps.size - 1]
  (step == ".." and walked(before) == folder) or steps_out_of(before, folder)
}

pub proof fn step_out_counts(steps: [[u8]], at: Int) {
  require 0 <= at < steps.size, steps[at] == ".."
  claim steps_out_of(steps, walked(steps[..at]))

  if at < steps.size - 1 { step_out_counts(steps[..steps.size - 1], at) }
}

// A path ends inside each folder that it passes through, unless it takes a ".." in that very one.
pub proof fn stays_inside(steps: [[u8]], at: Int) {
  require 0 <= at <= steps.size
  claim steps_out_of(steps, walked(steps[..at])) or walked(steps[..at]).is_prefix_of(walked(steps))

  if at < steps.size { stays_inside(steps[..steps.size - 1], at) }
}

// Reads a path that may not have any "..", such as a mount point or a layer's root.
pub fn parse_downward(path: Str) -> List<Name> fails PathError {
  spec steps = path.parts('/')

  claim fails == (steps.has("..") or has_bad_step(steps))
  claim if fails :escapes(_) { steps.has("..") }
  claim if fails :bad_name(_) { has_bad_step(steps) }
  claim if succeeds { result == walked(steps) }

  parse_names(path, allows_parent_steps: false)
}

// Reads a path inside a store. That has no mounts or aliases, so a ".." only has to stay under its
// top.
pub fn parse_inner(path: Str) -> List<Name> fails PathError {
  spec steps = path.parts('/')

  claim never panics
  claim terminates
  claim fails == (steps_out_of(steps, []) or has_bad_step(steps))
  claim if fails :escapes(_) { steps_out_of(steps, []) }
  claim if fails :bad_name(_) { has_bad_step(steps) }
  claim if succeeds { result == walked(steps) }

  parse_names(path, allows_parent_steps: true)
}

// Reads a path's names, ignoring empty ones and ".".
fn parse_names(path: Str, allows_parent_steps: Bool) -> List<Name> fails PathError {
  spec steps = path.parts('/')
  spec has_refused_step = if allows_parent_steps {
    steps_out_of(steps, [])
  } else {
    steps.has("..")
  }

  claim if fails :escapes(_) { has_refused_step }
  claim if fails :bad_name(_) { has_bad_step(steps) }
  claim if succeeds {
    result == walked(steps) and not has_refused_step and not has_bad_step(steps)
  }

  var names = List<Name>()
  spec var done = 0
  for part in path.split('/') {
    invariant 0 <= done <= steps.size and _rest.remaining() == steps[done..]
    invariant names == walked(steps[..done]) and not has_bad_step(steps[..done])

    proof if part == ".." { step_out_counts(steps, done) }
    spec done += 1
    if part == ".." {
      if not allows_parent_steps or names.pop() is none { fail :escapes(path) }
    } else if part != "" and part != "." {
      names.push(Name.of(part) else fail :bad_name(path))
    }
  }

  names
}

// Writes a path inside a store, such as "a/b". The top of the store is "".
pub fn inner_text(names: [Name]) -> Text { names.join("/") }

// Writes a path in the virtual tree, such as "/a/b".
pub fn virtual_text(names: [Name]) -> Text {
  claim spells(result, names) by { joined_names_read_back(names) }

  "/{inner_text(names)}"
}

// Whether a text leads to these names, and has nothing that could be refused.
pub spec fn spells(path: [u8], names: [Name]) -> Bool {
  steps = path.parts('/')
  names == walked(steps) and not has_bad_step(steps) and not steps.has("..")
}

pub proof fn joined_names_read_back(names: [Name]) {
  require every name in names { is_name(name) }
  claim spells("/" + names.join("/"), names)

  if names.size <= 1 {
    parts_join("", '/', names.join("/"))
  } else {
    before = names[..names.size - 1]
    joined_names_read_back(before)
    parts_join("/" + before.join("/"), '/', names[names.size - 1])
  }
}
