// What a caller has to do to carry out a removal or a rename.

import ./paths { Name, inner_text }
import ./stack { LayerId }

// A path inside a store.
pub data Location { store: Text, path: Text }

pub fn location(store: Str, inner: [Name]) -> Location {
  Location { store, path: inner_text(inner) }
}

// A copy or a move goes from its first location to its second, and may replace a file with a file.
// A move or a removal takes all that's in a folder. Each step's parent exists by then.
pub type Step =
  | make_folder(Location)
  | copy_file(Location, Location)
  | move(Location, Location)
  | remove(Location)

// The arguments for a call of hide.
pub data NewMarker { layer: LayerId, path: Text }

// The steps are taken in order, and then the marker is added.
pub data Plan { steps: List<Step>, marker: NewMarker? }
