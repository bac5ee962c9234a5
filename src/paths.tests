import ./tree { Tree }

fn tidied(path: Str) -> Text { virtual_text(Tree.new().parse(path)) }

test "every spelling of a path gives the same names" {
  expect tidied(each("/a/b", "a/b", "//a/./b/", "/a/c/../b", "c/d/../../a/b")) == "/a/b"
  expect tidied(each("", "/", ".", "a/..")) == "/"
}

test "a name may have dots, spaces and any script" {
  expect tidied("/.../..a/b../ /é") == "/.../..a/b../ /é"
}

test "a parent step can't leave the top or a boundary" {
  expect tidied(each("..", "/../a", "a/../../a")) fails :escapes(_)
  var tree = Tree.new()
  expect tree.add_alias(["a"], ["z"])
  expect tree.parse("a/b/../c") == ["a", "c"]
  expect tree.parse("a/b/../../a") fails :escapes("a/b/../../a")
  expect parse_downward("a/b/..") fails :escapes(_)
}

test "a backslash or a NUL is refused" {
  expect tidied(each("a/..\\b", "..\0/b", "a\\/..")) fails :bad_name(_)
}

test "a store's path may have parent steps that stay under its top" {
  expect parse_inner(each("a/b", "//a/./b/", "/a/c/../b", "c/d/../../a/b")) == ["a", "b"]
  expect parse_inner(each("", "/", ".", "a/..")) == []
  expect parse_inner(each("..", "/../a", "a/../../a", "../a\\b")) fails :escapes(_)
  expect parse_inner(each("a/..\\b", "..\0/b", "a\\/..", "C:/../..")) fails :bad_name(_)
}

test "names that are written out read back the same" (names: List<Name>) {
  expect parse_downward(inner_text(names)) == names
  expect parse_downward(virtual_text(names)) == names
}
