// Cuts a client's input into requests. They're taken in order, except that an owner's answers can
// be taken ahead of commands that the server isn't ready for.
import ./fetching { PieceSize }
import ./protocol { Command, max_line_size }

// `body` is the bytes that followed the command's line. It's left empty if they're more than a
// piece, since they're then corrupt whatever they are.
pub data Request { command: Command, body: List<u8> = [] }

pub data BadLine {}

pub type Inbox {
  piece_size: PieceSize,
  max_postponed: Size,
  postponed: Deque<u8> = Deque(),  // the lines that answers were taken ahead of
  piece: Request? = none,          // one whose body is still arriving
  missing: Size = 0,               // how much of that body is to come
  input: List<u8> = [],
  start: Size = 0,                  // where the unread part of `input` begins
  pub readonly received: Size = 0,  // how many bytes have ever been added
}

pub fn Inbox.new(piece_size: PieceSize, max_postponed: Size) -> Inbox {
  Inbox { piece_size, max_postponed }
}

pub fn Inbox.add(edit self, bytes: [u8]) {
  @input.remove_range(0, @start)
  @start = 0
  @input.extend(bytes)
  @received += bytes.size
}

fn Inbox.unread(self) -> [u8] { @input[@start..] }

pub fn Inbox.is_empty(self) -> Bool {
  @unread().is_empty() and @piece is none and @postponed.is_empty()
}

// Whether more should be added while only answers are being taken.
pub fn Inbox.has_room(self) -> Bool {
  @postponed.size < @max_postponed and @unread().size <= max_line_size
}

// Every whole answer in so many bytes of the input has been taken.
pub fn Inbox.searched(self) -> Size {
  is_partial = @piece is none and not @unread().has('\n')
  if is_partial { @received } else { @received - @unread().size }
}

// Returns none until the next request is whole.
pub fn Inbox.next(edit self) -> Request? fails BadLine {
  if @postponed.is_empty() { return @read_request() }
  var line = List<u8>()
  while @postponed.pop_front() is some(byte) and byte != '\n' { line.push(byte) }

  Request { command: parse(line) }
}

// Leaves the other commands for `next`. It doesn't look past a bad line.
pub fn Inbox.next_answer(edit self) -> Request? {
  loop {
    line_start = @start
    request = try (@read_request() catch _ { return none })
    if request.command.is_answer() { return request }
    for byte in @input[line_start..@start] { @postponed.push_back(byte) }
  }
}

fn Inbox.read_request(edit self) -> Request? fails BadLine {
  var request = @piece.take() else {
    command = try @read_command()
    @missing = command.body_size()
    Request { command }
  }

  size = min(@unread().size, @missing)
  if request.command.body_size() <= @piece_size {
    request.body.reserve(@missing)
    request.body.extend(@unread()[..size])
  }

  @missing -= size
  @start += size
  if @missing == 0 { return request }
  @piece = request
  none
}

fn Inbox.read_command(edit self) -> Command? fails BadLine {
  (line, rest) = @unread().cut('\n')
  if rest is none and without_return(line).size <= max_line_size { return none }
  command = parse(line)
  @start += line.size + 1
  command
}

fn parse(line: [u8]) -> Command fails BadLine {
  text = without_return(line)
  if text.size > max_line_size { fail BadLine {} }
  protocol.parse_command(text) else fail BadLine {}
}

fn without_return(line: [u8]) -> [u8] { line.strip_suffix("\r") else line }
