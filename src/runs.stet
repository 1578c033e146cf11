// The heating runs that the server knows, by name.
import bytes { Bytes }
import ./run { Change, Declaration, Refusal, Run }

const name_bytes = ascii_set_where(c => c is 'a'..='z' | 'A'..='Z' | '0'..='9' | '-' | '_' | '.')

pub type Name = Text where 1 <= it.size <= 64 and it.bytes.all(byte => name_bytes.has(byte))

// One thing that the acquisition software has said. The journal is a list of these.
pub type Entry = declare(name: Name, declaration: Declaration) | change(name: Name, change: Change)

pub Entry is Bytes

pub fn Entry.run_name(self) -> read Name {
  match self {
    :declare(name, _) | :change(name, _) => name
  }
}

pub type Runs { by_name: Map<Text, Run> = Map() }

pub fn Runs.new() -> Runs { Runs {} }

pub fn Runs.get(self, name: Name) -> read Run { @by_name.get(name) else fail Refusal.unknown_run }

// Returns true if the entry can be added, and false if it has been already.
pub fn Runs.is_new(self, entry: Entry) -> Bool {
  match entry {
    :declare(name, declaration) => {
      known = @by_name.get(name) else return true
      if known.declaration != declaration { fail Refusal.conflict }
      false
    }
    :change(name, change) => @get(name).is_new(change)
  }
}

// Adding an entry a second time changes nothing.
pub fn Runs.add(edit self, entry: Entry) {
  match entry {
    :declare(name, declaration) => if @is_new(entry) { @by_name[name] = Run.new(declaration) }
    :change(name, change) => {
      edit known = @by_name.get(name) else fail Refusal.unknown_run
      known.add(change)
    }
  }
}
