import ./layer { Marker }
import ./layer_id { make_id }
import ./paths { parse_downward }
import ../tests/stores { Stores }

// The stack is top, middle and bottom, and the middle one has the markers.
fn shown(items: [Str], markers: [Str], path: Str) -> Text? {
  stores = Stores(items)
  var stack = List<Layer>()
  for id, store in ["top", "middle", "bottom"] {
    stack.push(Layer { id: make_id(id, [], store, []), store, root: [], access: :read_only })
  }

  for marker in markers { stack[1].markers.put(parse_downward(marker), Marker {}) }
  item = try find(stack, parse_downward(path), (store, inner) => stores.kind_of(store, inner))
  "{item.store}:{item.path}"
}

test "the highest copy is the one that shows" {
  expect shown(["top:a", "middle:a", "bottom:a"], [], "a") == "top:a"
  expect shown(["top:d/b", "middle:d/a", "bottom:d/a"], [], "d/a") == "middle:d/a"
  expect shown(["top:b"], [], "a") is none
}

test "a marker conceals only the layers beneath it" {
  marker = each("d/a", "d", "")
  expect shown(["bottom:d/a"], [marker], "d/a") is none
  expect shown(["middle:d/a", "bottom:d/a"], [marker], "d/a") == "middle:d/a"
  expect shown(["top:d/a", "bottom:d/a"], [marker], "d/a") == "top:d/a"
}

test "a marker leaves other names alone" {
  expect shown(["bottom:d/ab"], ["d/a", "d/ab/c", "ab"], "d/ab") == "bottom:d/ab"
}

test "a file conceals a lower folder, but not a higher one" {
  expect shown(["middle:d", "bottom:d/e/a"], [], "d/e/a") is none
  expect shown(["top:d/a", "middle:d"], [], "d/a") == "top:d/a"
  expect shown(["top:d/b", "middle:d", "bottom:d/a"], [], "d/a") is none
}
