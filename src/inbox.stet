// The bytes that one client has sent, which are read a line at a time.

const max_line_size = 512

pub type TooLong {}

pub type Inbox {
  received: List<u8> = [],
  read_to: Size = 0,            // How far `received` has been read. It's freed once it all has.
  partial_line: List<u8> = [],  // What's been read of a line whose newline hasn't come.
}

pub fn Inbox.new() -> Inbox { Inbox {} }

pub fn Inbox.add(edit self, bytes: [u8]) { @received.extend(bytes) }

pub fn Inbox.has_unread(self) -> Bool { not @received.is_empty() }

// Returns the next line without its newline, once all of it has come.
pub fn Inbox.read_line(edit self) -> List<u8>? {
  (piece, after) = @received[@read_to..].cut('\n')
  if @partial_line.size + piece.size > max_line_size { fail TooLong {} }
  @partial_line.extend(piece)
  is_whole = after is not none
  @read_to += piece.size + 1
  if @read_to >= @received.size {
    @received = []
    @read_to = 0
  }

  if is_whole { replace(edit @partial_line, []) } else { none }
}
