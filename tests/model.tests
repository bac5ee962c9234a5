// A slow, plain version of the table, which shares no code with it. It works on the text of paths,
// and paints each mount's layers over one another, from the bottom up.
//
// Its paths are written "/a/b", and the top is "".

import overlay { Destination, Item, Kind, LayerId, WriteError }
import ./stores { Stores }

pub data Sheet {
  id: LayerId,
  at: Text,
  store: Text,
  root: Text,
  is_writable: Bool,
  hidden: Set<Text>,
}

// The sheets are in order from the bottom to the top.
pub data Model { sheets: List<Sheet> = [], aliases: Map<Text, Text> = Map() }

pub fn is_within(path: Str, folder: Str) -> Bool { "{path}/".starts_with("{folder}/") }

// Whether no path can lead to what a store has at this one.
pub fn is_unreachable(path: Str) -> Bool {
  path.contains("\\") or path.contains("\0") or path.split('/').any(name => {
    (letter, rest) = name.cut(':')
    rest is not none
      and letter.size == 1
      and "abcdefghijklmnopqrstuvwxyz".contains(letter.lower_ascii())
  })
}

pub fn Model.points(self) -> List<Text> { @sheets.map(sheet => sheet.at) + @aliases.keys() }

fn Model.winner(self, path: Str) -> Text? {
  @points().filter(point => is_within(path, point)).max_by(point => point.size)
}

// The path, and what each alias in turn makes of it.
pub fn Model.forms(self, path: Str) -> List<Text> {
  point = @winner(path) else return [path]
  target = @aliases.get(point) else return [path]
  var forms = @forms(target + path[point.size..])
  forms.insert(0, path)
  forms
}

pub fn Model.real_path(self, path: Str) -> Text {
  @forms(path).last() else panic("there's always one")
}

pub fn Model.sheets_for(self, path: Str) -> List<Sheet> {
  winner = @winner(@real_path(path))
  @sheets.filter(sheet => sheet.at == winner)
}

fn Model.leads_to_point(self, path: Str) -> Bool {
  @forms(path).any(form => @points().any(point => point != form and is_within(point, form)))
}

// All that the mount that serves a path would show, if there were no deeper mounts or aliases.
pub fn Model.picture(self, stores: Stores, path: Str) -> Map<Text, Item> {
  var picture = Map<Text, Item>()
  for sheet in @sheets_for(path) {
    picture.retain((painted, _) => not sheet.hidden.any(marker => is_within(painted, marker)))
    for (store, inner), kind in stores.kinds {
      stored = if inner == "" { "" } else { "/{inner}" }
      if store != sheet.store or not is_within(stored, sheet.root) { continue }
      spot = sheet.at + stored[sheet.root.size..]
      if is_unreachable(spot) { continue }
      if kind == :file { picture.retain((painted, _) => not is_within(painted, spot)) }
      picture[spot] = Item { store, path: inner, kind, layer: sheet.id }
    }
  }

  picture
}

pub fn Model.item(self, stores: Stores, path: Str) -> Item? {
  picture = @picture(stores, path)
  item = try picture.get(@real_path(path))
  if item.kind == :file and @leads_to_point(path) { none } else { item }
}

pub fn Model.kind(self, stores: Stores, path: Str) -> Kind? {
  if @leads_to_point(path) { :folder } else { @item(stores, path)?.kind }
}

// If there are several reasons to refuse a write, this gives the first in the order of NOTES.md.
pub fn Model.destination(self, stores: Stores, path: Str, kind: Kind) -> Destination
    fails WriteError {
  if kind == :file and @leads_to_point(path) { fail :folder_in_way }
  sheets = @sheets_for(path)
  if sheets.is_empty() { fail :not_mounted }
  sheet = sheets.last_where(sheet => sheet.is_writable) else fail :read_only
  @write_to(sheet, stores, path, kind)
}

// Tries the sheet that shows the item, or else each one that has the parent folder.
pub fn Model.destination_in_place(self, stores: Stores, path: Str, kind: Kind) -> Destination
    fails WriteError {
  if kind == :file and @leads_to_point(path) { fail :folder_in_way }
  writable = @sheets_for(path).filter(sheet => sheet.is_writable)
  shown = @item(stores, path)
  if writable.first_where(sheet => sheet.id == shown?.layer) is some(home) {
    return @write_to(home, stores, path, kind)
  }

  real_path = @real_path(path)
  for sheet in reverse writable {
    if real_path == sheet.at { continue }
    parent = sheet.root + real_path.cut_last('/').0[sheet.at.size..]
    if stores.kind_of(sheet.store, parent.trim_prefix("/")) != :folder { continue }
    target = @write_to(sheet, stores, path, kind) catch _ { continue }
    return target
  }

  @destination(stores, path, kind)
}

// Makes the write in a copy of the stores, and sees whether it did what the caller wanted.
fn Model.write_to(self, sheet: Sheet, stores: Stores, path: Str, kind: Kind) -> Destination
    fails WriteError {
  // The mount is looked at alone, since a deeper one can make a stored file look like a folder.
  alone = Model { sheets: @sheets_for(path) }
  real_path = @real_path(path)
  other_kind: WriteError = if kind == :file { :folder_in_way } else { :file_in_way }
  if alone.item(stores, real_path) is some(item) and item.kind != kind { fail other_kind }
  for end, byte in real_path.bytes {
    if byte == '/' and alone.item(stores, real_path[..end])?.kind == :file { fail :file_in_way }
  }

  stored = sheet.root + real_path[sheet.at.size..]
  inner = stored.trim_prefix("/")
  folder = stored.cut_last('/').0.trim_prefix("/")
  var after = copy stores
  if inner != "" and not after.create(sheet.store, folder, :folder) { fail :file_in_way }
  is_stored = after.create(sheet.store, inner, kind)
  if alone.item(after, real_path)?.layer != sheet.id { fail :shadowed }
  if not is_stored { fail other_kind }

  Destination { store: sheet.store, path: inner, layer: sheet.id, current: @item(stores, path) }
}

// Walks a path that may have any steps, and returns where it ends. That's none if a ".." would
// leave a mount, an alias or the top.
pub fn Model.walk(self, path: Str) -> Text? {
  var here = ""
  for step in path.split('/') {
    if step == ".." {
      if here == "" or @forms(here).any(form => @points().has(form)) { return none }
      here = here.cut_last('/').0
    } else if step != "" and step != "." {
      here.add("/{step}")
    }
  }

  here
}

// Whether the aliases form a ring in which each one's target overlaps the next one's path.
pub fn Model.has_ring(self) -> Bool {
  var left = copy @aliases
  for _ in 0..@aliases.size {
    paths = left.keys()
    left.retain(
      (_, target) => paths.any(path => is_within(path, target) or is_within(target, path))
    )
  }

  not left.is_empty()
}
