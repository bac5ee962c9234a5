// Turns the text of a path into a list of names, so that each path has only one spelling.

// One step down into a folder. No list of these can lead upward.
pub type Name = Text where is_name(it)

pub type PathError = escapes(Text) | bad_name(Text)

PathError is Shown {
  fn text(self) -> Text {
    match self {
      :escapes(path) => "{path} has a .. that isn't allowed to step out of its folder"
      :bad_name(path) => "{path} has a backslash or a NUL in it"
    }
  }
}

// Some stores take a backslash as a separator, or stop reading at a NUL. Either could smuggle a
// parent step past us, as in `..\secret`.
pub fn is_name(text: Str) -> Bool {
  text != ""
    and text != "."
    and text != ".."
    and text.bytes.all(byte => byte != '/' and byte != '\\' and byte != 0)
}

// Reads a path, ignoring empty names and ".". A ".." is refused at the top, and in any folder for
// which is_boundary returns true.
pub fn parse(path: Str, is_boundary: fn([Name]) -> Bool) -> List<Name> fails PathError {
  var names = List<Name>()
  for part in path.split('/') {
    if part == ".." {
      if names.is_empty() or is_boundary(names) { fail :escapes(path) }
      _ = names.pop()
    } else if part != "" and part != "." {
      names.push(Name.of(part) else fail :bad_name(path))
    }
  }

  names
}

// Reads a path that may not have any "..".
pub fn parse_downward(path: Str) -> List<Name> fails PathError { parse(path, _ => true) }

// Writes a path inside a store, such as "a/b". The top of the store is "".
pub fn inner_text(names: [Name]) -> Text { names.join("/") }

// Writes a path in the virtual tree, such as "/a/b".
pub fn virtual_text(names: [Name]) -> Text { "/{inner_text(names)}" }

// Whether one path inside a store is somewhere under another.
pub fn is_under(path: Str, folder: Str) -> Bool {
  if folder == "" { path != "" } else { path.starts_with("{folder}/") }
}
