// The heating runs that the server knows, by name.
import bytes { Bytes }
import ./run { Change, Declaration, Refusal, Run }
import ./units { Edge }

const name_bytes = ascii_set_where(c => c is 'a'..='z' | 'A'..='Z' | '0'..='9' | '-' | '_' | '.')

pub type Name = Text where 1 <= it.size <= 64 and it.bytes.all(byte => name_bytes.has(byte))

// One thing that the acquisition software has said.
pub type Entry = declare(name: Name, declaration: Declaration) | change(name: Name, change: Change)

pub Entry is Bytes

pub fn Entry.run_name(self) -> read Name {
  match self {
    :declare(name, _) | :change(name, _) => name
  }
}

pub type Runs { by_name: Map<Text, Run> = Map() }

pub fn Runs.new() -> Runs {
  claim every entry: Entry { not result.holds(entry) }

  Runs {}
}

pub fn Runs.get(self, name: Name) -> read Run {
  from self
  claim succeeds == @by_name.has(name)
  claim if succeeds { @by_name.get(name) == result }

  @by_name.get(name) else fail Refusal.unknown_run
}

pub spec fn Runs.find(self, name: Text) -> Run? { @by_name.get(name) }

// Whether the entry's run has just what the entry says.
pub spec fn Runs.holds(self, entry: Entry) -> Bool {
  match entry {
    :declare(name, declaration) =>
      @by_name.get(name) is some(known) and known.declaration == declaration
    :change(name, change) => @by_name.get(name) is some(known) and known.holds(change)
  }
}

// Whether the entry declares a new run, or carries on from where its run has got to.
pub spec fn Runs.awaits(self, entry: Entry) -> Bool {
  match entry {
    :declare(name, _) => not @by_name.has(name)
    :change(name, change) => @by_name.get(name) is some(known) and known.awaits(change)
  }
}

// Returns true if the entry can be added, and false if it has been already.
pub fn Runs.is_new(self, entry: Entry) -> Bool {
  claim succeeds == (@awaits(entry) or @holds(entry))
  claim if succeeds { result == @awaits(entry) and result != @holds(entry) }

  match entry {
    :declare(name, declaration) => {
      known = @by_name.get(name) else return true
      if known.declaration != declaration { fail Refusal.conflict }
      false
    }
    :change(name, change) => @get(name).is_new(change)
  }
}

// For an entry that's about to end a step, the cell that the step has moved to.
pub fn Runs.find_moved_cell(self, entry: Entry) -> Edge? {
  :change(name, :end(_, _)) = entry else return none
  @get(name).find_moved_cell()
}

// Adding an entry a second time changes nothing.
pub fn Runs.add(edit self, entry: Entry, moved_to: Edge? = none) {
  // The next entry is accepted, and so is any repeat. Neither a repeat nor a refusal changes
  // anything.
  claim succeeds == ((old self).awaits(entry) or (old self).holds(entry))
  claim if fails or (old self).holds(entry) { identical(self, old self) }

  // The runs hold all that has been accepted, and nothing else.
  claim every other: Entry {
    @holds(other) == ((old self).holds(other) or (succeeds and other == entry))
  }

  // Every other run is left alone.
  claim every name: Text {
    name == entry.run_name() or @by_name.get(name) == (old @by_name).get(name)
  }

  // No run is removed, and no report is ever lost or changed.
  claim every name, before in old @by_name {
    @by_name.get(name) is some(after) and before.ended.is_prefix_of(after.ended)
  }

  match entry {
    :declare(name, declaration) => if @is_new(entry) { @by_name[name] = Run.new(declaration) }
    :change(name, change) => {
      edit known = @by_name.get(name) else fail Refusal.unknown_run
      known.add(change, moved_to)
    }
  }
}
