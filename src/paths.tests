test "a downward path can't have any parent step" {
  expect parse_downward("a/b/..") fails :escapes(_)
}

test "a store's path may have parent steps that stay under its top" {
  expect parse_inner(each("a/b", "//a/./b/", "/a/c/../b", "c/d/../../a/b")) == ["a", "b"]
  expect parse_inner(each("", "/", ".", "a/..")) == []
  expect parse_inner(each("..", "/../a", "a/../../a", "../a\\b")) fails :escapes(_)
  expect parse_inner(each("a/..\\b", "..\0/b", "a\\/..", "C:/../..")) fails :bad_name(_)
}

test "names that are written out read back the same" (names: List<Name>) {
  expect parse_downward(inner_text(names)) == names
  expect parse_downward(virtual_text(names)) == names
}
