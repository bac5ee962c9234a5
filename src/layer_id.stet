// What a caller holds to name a layer.

import ./paths { Name }

// Every table numbers its layers from 0, so an id also has what it was given for. That's shared,
// since each item that's found has a copy of its layer's id.
pub type LayerId { number: Int, origin: Frozen<Origin> }

data Origin { point: List<Name>, store: Text, root: List<Name> }

LayerId is Equal
LayerId is Ordered
Origin is Ordered

LayerId is Shown {
  fn text(self) -> Text { "{@number}" }
}

pub fn make_id(number: Int, point: [Name], store: Str, root: [Name]) -> LayerId {
  LayerId { number, origin: Frozen.of(Origin { point, store, root }) }
}

// Whether an id was given for a layer with this mount path, store and root.
pub spec fn is_given_for(id: LayerId, point: [Name], store: Str, root: [Name]) -> Bool {
  id.origin.point == point and id.origin.store == store and id.origin.root == root
}
