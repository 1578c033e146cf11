// Keeps every entry on disk, so that a restart can rebuild the runs by adding them again.
import bytes { Bytes }
import server/config
import server/wal
import ./runs { Entry, Runs }
import ./units { Edge }

pub table Unsaved | word: Str {
  no_room         | "full"  // The disk or the memory is full.
  disk_failure    | "down"
}

// An entry, and for a step's end, any cell that the search found. A restart never searches, so it
// can't give a step another cell than the one that was reported.
data Record { entry: Entry, moved_to: Edge? }

Record is Bytes

// Without a cell, a record is saved as its bare entry, as all were before there was a search.
fn encode(record: Record) -> List<u8> {
  if record.moved_to is none { bytes.encode(record.entry) } else { bytes.encode(record) }
}

fn decode(saved: [u8]) -> Record? {
  entry = bytes.try_decode<Entry>(saved) else return bytes.try_decode<Record>(saved)
  Record { entry, moved_to: none }
}

// Opens the journal in a folder, and adds all that it holds to `runs`.
pub fn open(folder: Path, edit runs: Runs) -> wal.Writer {
  var log = wal.open(folder, "journal", saved => replay(edit runs, saved))
  log.disable_checkpoints()  // Nothing is ever replaced, so a snapshot would be no smaller.
  log
}

fn replay(edit runs: Runs, saved: [u8]) -> Bool {
  // A record is never skipped. If it can't be added, the journal isn't opened.
  claim if result { decode(saved) is some(found) and runs.holds(found.entry) }

  // A step is given the cell that was saved with it, or none.
  claim before Runs.add(_, entry, moved_to) { decode(saved) == Record { entry, moved_to } }

  record = decode(saved) else return false
  runs.add(record.entry, record.moved_to) catch _ { return false }
  true
}

// Syncs the journal in the background until the task is canceled, and then closes it.
pub fn keep_syncing() { wal.run_writer(_ => false, _ => false) }

// Adds an entry to the journal and to the runs, or to neither, and returns false if it's a repeat.
// It isn't durable until `sync` says so.
pub fn add(edit runs: Runs, entry: Entry) -> Bool {
  // The runs only get an entry that the journal has taken, and the journal gets each entry once.
  claim before Runs.add(_, added, cell) {
    wal.write(encode(Record { entry: added, moved_to: cell })) returned _
  }

  claim before wal.write(saved) {
    saved == encode(Record { entry, moved_to: (old runs).find_moved_cell(entry) })
      and (old runs).awaits(entry)
      and not wal.write called
  }

  claim if succeeds { runs.holds(entry) and result != (old runs).holds(entry) }
  claim if fails or not result { identical(runs, old runs) and not wal.write returned _ }

  if not runs.is_new(entry) { return false }
  if not config.has_memory_for_growth() { fail Unsaved.no_room }
  moved_to = runs.find_moved_cell(entry)
  _ = wal.write(encode(Record { entry, moved_to })) catch reason {
    fail if reason is :full | :too_large { Unsaved.no_room } else { Unsaved.disk_failure }
  }

  runs.add(entry, moved_to) catch _ { panic("the entry has just been checked") }
  true
}

// Waits until all that has been added is durable, and returns false if the disk can't confirm it.
pub fn sync() -> Bool {
  claim if result {
    any wal.last_seq() returned newest { wal.wait_synced(newest) returned true }
  }

  wal.wait_synced(wal.last_seq())
}
