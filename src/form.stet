// A dialog with a few fields to fill in. fields.stet has the rules for reading them.
import ./fields { Field, Values }
import ./measures { meters }
import ./space { Height, Place }
import ./survey { Names }

// `problem` says why it was last refused.
pub data Form { title: Text, entries: List<(Field, Text)>, problem: Text = "" }

pub fn Form.has(self, field: Field) -> Bool { @entries.any(entry => entry.0 == field) }
pub fn Form.values(self) -> Values { Values { entries: @entries } }

pub fn spot_entries(place: Place, height: Height?) -> List<(Field, Text)> {
  [
    (:height, height.map(known => meters(known)) else ""),
    (:east, meters(place.east)),
    (:north, meters(place.north)),
  ]
}

// A single name goes in Local name alone, so that correcting it doesn't make two.
pub fn name_entries(names: Names) -> List<(Field, Text)> {
  shown = names.shown()
  [(:local, shown[0]), (:visitor, if shown is [_, visitor] { visitor } else { "" })]
}
