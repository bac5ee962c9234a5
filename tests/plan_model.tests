// When the model refuses to remove or rename a path, in the order of README.md.

import overlay { PlanError }
import ./model { Model, Sheet, is_unreachable, is_within }
import ./stores { Stores }

// Remove a path, or give it a new one.
pub type Request = remove | remove_tree | rename(Text)

pub fn writable_sheet(model: Model, path: Str) -> Sheet? {
  model.sheets_for(path).last_where(sheet => sheet.is_writable)
}

// A real path's place in a sheet's store, written as the model writes paths.
pub fn stored(sheet: Sheet, path: Str) -> Text { sheet.root + path[sheet.at.size..] }

pub fn refusal(model: Model, stores: Stores, path: Str, request: Request) -> PlanError? {
  paths: List<Text> = if request is :rename(new_path) { [path, new_path] } else { [path] }
  if paths.any(asked => is_busy(model, asked)) { return :busy }
  kind = model.kind(stores, path) else return :not_found
  sheets = model.sheets_for(path)
  if paths.any(asked => model.sheets_for(asked) != sheets) { return :other_mount }
  writable = writable_sheet(model, path) else return :read_only

  real_paths = paths.map(asked => model.real_path(asked))
  source = real_paths[0]
  picture = model.picture(stores, source)
  if request == :remove and picture.any((shown, _) => shown.starts_with("{source}/")) {
    return :not_empty
  }

  has_unreachable_name = held(stores, writable, source)
    .any(spot => spot.cut_last('/').0 == source and is_unreachable(spot))
  if request == :remove and kind == :folder and has_unreachable_name { return :not_empty }

  if real_paths.get(1) is some(target) {
    if target == source { return none }
    if is_within(target, source) { return :under_itself }
    if model.kind(stores, target) is some(there) and (there, kind) != (:file, :file) {
      return :taken
    }

    if has_file_on_way(model, stores, writable, target) { return :file_in_way }
  }

  if sheets.any(other => other.id != writable.id and overlaps(other, writable, real_paths)) {
    return :overlap
  }

  if is_shadowed(model, stores, writable, source) { return :shadowed }
  if real_paths.get(1) is some(target)
      and would_be_shadowed(model, stores, writable, source, target) {
    return :shadowed
  }

  none
}

fn is_busy(model: Model, path: Str) -> Bool {
  model.forms(path).any(form => model.points().any(point => is_within(point, form)))
}

fn has_file_on_way(model: Model, stores: Stores, writable: Sheet, path: Str) -> Bool {
  model.picture(stores, path)
      .any((shown, item) => item.kind == :file and path.starts_with("{shown}/"))
    or stores.kinds.any(((store, inner), kind) => {
      store == writable.store
        and kind == :file
        and stored(writable, path).starts_with(if inner == "" { "/" } else { "/{inner}/" })
    })
}

fn overlaps(other: Sheet, writable: Sheet, paths: [Text]) -> Bool {
  other.store == writable.store and paths.any(a => paths.any(b => {
    is_within(stored(other, a), stored(writable, b))
      or is_within(stored(writable, b), stored(other, a))
  }))
}

// The paths at or under a path where a sheet's store has something.
fn held(stores: Stores, sheet: Sheet, path: Str) -> List<Text> {
  stores.kinds.filter_map(((store, inner), _) => {
    if store != sheet.store or not is_within("/{inner}", stored(sheet, path)) { return none }
    path + "/{inner}"[stored(sheet, path).size..]
  })
}

fn is_shadowed(model: Model, stores: Stores, writable: Sheet, path: Str) -> Bool {
  sheets = model.sheets_for(path)
  level = sheets.find(writable) else panic("it serves the path")
  picture = model.picture(stores, path)
  sheets[level + 1..].any(higher => held(stores, higher, path).has(path))
    or held(stores, writable, path)
      .any(spot => not is_unreachable(spot) and picture.get(spot)?.layer != writable.id)
}

// Puts all that would arrive in a copy of the stores, and sees whether it shows.
fn would_be_shadowed(
  model: Model,
  stores: Stores,
  writable: Sheet,
  source: Str,
  target: Str,
) -> Bool {
  var after = copy stores, arrivals = List<Text>()
  for shown, item in model.picture(stores, source) {
    if not is_within(shown, source) { continue }
    arrival = target + shown[source.size..]
    arrivals.push(arrival)

    // This only fails on an item that's concealed, which is then found below.
    _ = after.create(writable.store, stored(writable, arrival)[1..], item.kind)
  }

  picture = model.picture(after, target)
  arrivals.any(arrival => picture.get(arrival)?.layer != writable.id)
}
