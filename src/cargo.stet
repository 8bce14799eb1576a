// Kinds of cargo, and how urgent they are.
import json { Json }

const name_bytes = ascii_set("abcdefghijklmnopqrstuvwxyz0123456789-_")

// The name of a kind of cargo, a crew or a piece of equipment. It has only one spelling, so that
// "Forklift" can't fail to match "forklift".
pub type Name = Text
  where 1 <= it.size <= 64 and it.bytes.all(byte => name_bytes.has(byte)),
    "must be 1 to 64 lower-case letters, digits, hyphens or underscores"

pub table Priority | rank: Int {
  routine          | 0
  important        | 1
  urgent           | 2
  critical         | 3
}

pub Priority is Json

// The code and the rules both compare ranks, so only this would notice a slip in the table.
claim Priority.routine.rank
  < Priority.important.rank
  < Priority.urgent.rank
  < Priority.critical.rank
