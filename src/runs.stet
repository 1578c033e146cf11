// The heating runs that the server knows, and the rules for adding to them.
import ./matching { Setup }
import ./units { Edge }

const name_bytes = ascii_set_where(c => c is 'a'..='z' | 'A'..='Z' | '0'..='9' | '-' | '_' | '.')

pub type Name = Text where 1 <= it.size <= 64 and it.bytes.all(byte => name_bytes.has(byte))

pub data Declaration { setup: Setup, cell: Edge }

pub table Refusal | word: Str {
  conflict        | "conflict"  // It differs from what was sent for the same place before.
}

pub type Runs { by_name: Map<Text, Declaration> = Map() }

pub fn Runs.new() -> Runs { Runs {} }

// Declaring a run again, in the same way, changes nothing.
pub fn Runs.declare(edit self, name: Name, declaration: Declaration) {
  if @by_name.get_or_insert(name, declaration) != declaration { fail Refusal.conflict }
}
