import overlay { Location }
import system { FakeDisk }

with Fs, Disk, FileInfo, FileControl = FakeDisk.new()

pub fn empty_folders() -> Folders { Folders { top: io.Folder.open_or_create("stores") } }

// Each thing that the stores can be asked to do with a file, or with the folder that it's in.
type Use =
  | kind
  | list
  | read
  | save
  | make_folder
  | copy_from
  | copy_to
  | move_from
  | move_to
  | remove

fn make_use(folders: Folders, use: Use, file: Location) {
  folder = Location { ..file, path: file.path.cut_last('/').0 }
  other = Location { store: "player", path: "other" }
  var visit = Visit(folders.top)
  match use {
    :kind => _ = folders.kind_of(file.store, file.path)
    :list => _ = folders.entries_of(folder.store, folder.path)
    :read => _ = folders.read(file.store, file.path)
    :save => folders.save(file.store, file.path, "new")
    :make_folder => visit.take_step(:make_folder(Location { ..file, path: "{folder.path}/new" }))
    :copy_from => visit.take_step(:copy_file(file, other))
    :copy_to => visit.take_step(:copy_file(other, file))
    :move_from => visit.take_step(:move(file, other))
    :move_to => visit.take_step(:move(other, file))
    :remove => visit.take_step(:remove(file))
  }
}

test "every use of the stores takes a stored name's exact spelling, and no other, at any depth" {
  Fs.ignores_case = true
  (exact, spelling) = each(
    ("Save", "save"),
    ("é", "É"),
    ("é", "e\u{301}"),
    ("e\u{301}", "é"),
    ("é", "\u{10FEC3}\u{10FEA9}"),
    ("\u{FFFD}", "\u{10FEEF}\u{10FEBF}\u{10FEBD}"),
    ("a\u{10FEFF}", "A\u{10FEFF}"),  // The byte 0xFF, which isn't UTF-8.
  )
  folders = empty_folders()
  file = Location { store: "player", path: "{exact}/{exact}/{exact}" }
  folders.save("player", "other", "other")
  folders.save(file.store, file.path, "old")
  before = (copy Fs.files, copy Fs.folders)

  use = each(Use.all)
  for depth in 0..if use is :list | :make_folder { 2 } else { 3 } {
    path = List.filled_by(3, at => if at == depth { spelling } else { exact }).join("/")
    expect make_use(folders, use, Location { ..file, path }) fails io.Error { reason: :invalid, .. }
    expect (Fs.files, Fs.folders) == before
  }

  make_use(folders, use, file)
}

test "a disk that tells two spellings apart can have both" {
  folders = empty_folders()
  for name in ["a", "A"] { folders.save("player", name, name) }
  for name in ["a", "A"] { expect folders.read("player", name) == name }
}
