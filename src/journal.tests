import error
import system { FakeDisk }
import ./matching { Setup }
import ./patterns { copper }
import ./run { Declaration }

with Fs, Disk, FileInfo, FileControl = FakeDisk.new()

const silicon = Declaration {
  setup: Setup { centering: :face, wavelength: copper, tolerance: 0.1 },
  cell: 5.431,
}

// Skipping such a record would quietly drop something that a client was told had been saved.
test "a journal isn't opened if one of its records can't be read or doesn't fit its run" {
  records = [
    bytes.encode(Entry.declare("si", silicon)),
    each(
      concat(["not an entry"]),
      bytes.encode(Entry.change("unknown", :begin(1, 25))),
      bytes.encode(Entry.change("si", :begin(2, 25))),
      bytes.encode(Entry.declare("si", Declaration { ..silicon, cell: 5 })),
    ),
  ]

  var log = wal.open_blocking("data", "journal", _ => true)
  for record in records { log.append(record) }
  wal.ended(log)

  var runs = Runs.new()
  expect open("data", edit runs) fails error.Error { cause: :damaged, .. }
}

test "a record reads back as it was saved" (record: Record) {
  expect decode(encode(record)) == record
}
