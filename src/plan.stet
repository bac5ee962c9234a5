// What a caller has to do to carry out a removal or a rename.

import ./stack { LayerId }

// A path inside a store.
pub data Location { store: Text, path: Text }

// Removes an item with all that's in it.
pub type Step = remove(Location)

// The arguments for a call of hide.
pub data NewMarker { layer: LayerId, path: Text }

// The steps are taken in order, and then the marker is added.
pub data Plan { steps: List<Step>, marker: NewMarker? }
