import ./paths { parse_downward }

test "the deepest key is found, by whole names" {
  var map = PathMap<Int>.new()
  for key in ["a", "a/b/c"] { map.put(parse_downward(key), 0) }
  expect map.deepest(parse_downward("a/b")) == 1
  expect map.deepest(parse_downward(each("a/b/c", "a/b/c/d/e"))) == 3
  expect map.deepest(parse_downward(each("", "ab", "b/a"))) is none

  map.put([], 0)
  map.remove(parse_downward("a/b/c"))
  expect map.deepest(parse_downward("a/b/c")) == 1
  expect map.deepest(parse_downward("ab")) == 0
}
