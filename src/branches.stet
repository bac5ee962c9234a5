// The ways from the top of the virtual tree to its mounts and aliases.

import ./paths { Name }
import ./points { Points, is_on_way }

// For each folder that has a point somewhere under it, the names in it that lead to one.
pub type Branches = Map<List<Name>, Set<Name>>

pub spec fn has_step(branches: Branches, folder: [Name], name: Name) -> Bool {
  branches.get(folder) is some(names) and names.has(name)
}

// Whether the branches have each step on the way to each point.
pub spec fn has_every_step(branches: Branches, points: Points) -> Bool {
  every at, _ in points {
    every size in 0..at.size { has_step(branches, at[..size], at[size]) }
  }
}

// Whether each branch has a step, and each step is on the way to a point.
pub spec fn has_no_stray_step(branches: Branches, points: Points) -> Bool {
  every folder, names in branches {
    not names.is_empty() and every name in names { is_on_way(points, folder, name) }
  }
}
