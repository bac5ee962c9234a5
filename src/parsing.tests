import ./paths { virtual_text }

fn tidied(path: Str) -> Text { virtual_text(parse(Tree.new(), path)) }

test "every spelling of a path gives the same names" {
  expect tidied(each("/a/b", "a/b", "//a/./b/", "/a/c/../b", "c/d/../../a/b")) == "/a/b"
  expect tidied(each("", "/", ".", "a/..")) == "/"
}

test "a name may have dots, spaces and any script" {
  expect tidied("/.../..a/b../ /é") == "/.../..a/b../ /é"
}

test "a parent step can't leave the top or an alias" {
  expect tidied(each("..", "/../a", "a/../../a")) fails :escapes(_)
  var tree = Tree.new()
  expect tree.add_alias(["a"], ["z"])
  expect parse(tree, "a/b/../c") == ["a", "c"]
  expect parse(tree, "a/b/../../a") fails :escapes("a/b/../../a")
}

test "a backslash or a NUL is refused" {
  expect tidied(each("a/..\\b", "..\0/b", "a\\/..")) fails :bad_name(_)
}
