// Keeps every entry on disk, so that a restart can rebuild the runs by adding them again.
import bytes
import server/config
import server/wal
import ./runs { Entry, Runs }

pub table Unsaved | word: Str {
  no_room         | "full"  // The disk or the memory is full.
  disk_failure    | "down"
}

// Opens the journal in a folder, and adds all that it holds to `runs`.
pub fn open(folder: Path, edit runs: Runs) -> wal.Writer {
  var log = wal.open(folder, "journal", record => replay(edit runs, record))
  log.disable_checkpoints()  // Nothing is ever replaced, so a snapshot would be no smaller.
  log
}

fn replay(edit runs: Runs, record: [u8]) -> Bool {
  // A record is never skipped. If it can't be added, the journal isn't opened.
  claim if result {
    bytes.try_decode<Entry>(record) is some(saved) and runs.holds(saved)
  }

  entry = bytes.try_decode<Entry>(record) else return false
  runs.add(entry) catch _ { return false }
  true
}

// Syncs the journal in the background until the task is canceled, and then closes it.
pub fn keep_syncing() { wal.run_writer(_ => false, _ => false) }

// Adds an entry to the journal and to the runs, or to neither, and returns false if it's a repeat.
// It isn't durable until `sync` says so.
pub fn add(edit runs: Runs, entry: Entry) -> Bool {
  // The runs only get an entry that the journal has taken, and the journal gets each entry once.
  claim before Runs.add(_, added) { wal.write(bytes.encode(added)) returned _ }
  claim before wal.write(record) {
    record == bytes.encode(entry) and (old runs).awaits(entry) and not wal.write called
  }

  claim if succeeds { runs.holds(entry) and result != (old runs).holds(entry) }
  claim if fails or not result { identical(runs, old runs) and not wal.write returned _ }

  if not runs.is_new(entry) { return false }
  if not config.has_memory_for_growth() { fail Unsaved.no_room }
  _ = wal.write(bytes.encode(entry)) catch reason {
    fail if reason is :full | :too_large { Unsaved.no_room } else { Unsaved.disk_failure }
  }

  runs.add(entry) catch _ { panic("the entry has just been checked") }
  true
}

// Waits until all that has been added is durable, and returns false if the disk can't confirm it.
pub fn sync() -> Bool {
  claim if result {
    any wal.last_seq() returned newest { wal.wait_synced(newest) returned true }
  }

  wal.wait_synced(wal.last_seq())
}
