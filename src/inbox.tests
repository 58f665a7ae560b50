const samples: List<(Text, Request)> = [
  ("FORMATS\n", Request { command: :list_formats }),
  ("PASTE a\r\n", Request { command: :paste("a") }),
  ("REFUSE 1\n", Request { command: :refuse(1) }),
  ("PIECE 2 0 0\n", Request { command: :piece(2, 0, 0) }),
  ("PIECE 3 5 0\nQUIT\n", Request { command: :piece(3, 5, 0), body: copy "QUIT\n".bytes }),
  ("PIECE 4 7 0\nCANCEL\n", Request { command: :piece(4, 7, 0) }),
]

type ChunkSize = Int where 1 <= it <= 40
type Step = add(ChunkSize) | next | next_answer

test "each request is taken once, and only answers jump the queue" (
  picks: List<u8>,
  steps: List<Step>,
) {
  sent = picks.map(pick => copy samples[Int(pick) % samples.size])
  input = sent.map(sample => copy sample.0).join("")
  var inbox = Inbox.new(5, 1000), waiting = sent.map(sample => copy sample.1)
  for step in steps {
    match step {
      :add(size) => inbox.add(input.bytes[inbox.received..].first_items(size))
      :next => if inbox.next() is some(request) { expect request == waiting.remove(0) }
      :next_answer => if inbox.next_answer() is some(request) {
        index = waiting.find_where(each => each.command.is_answer()) else panic("none was sent")
        expect request == waiting.remove(index)
      } else {
        expect inbox.searched() == inbox.received
      }
    }
  }

  inbox.add(input.bytes[inbox.received..])
  for request in waiting { expect inbox.next() == request }

  expect inbox.is_empty()
}

test "a bad line fails in its turn, and nothing after it is taken" {
  var inbox = Inbox.new(5, 1000)
  inbox.add("CANCEL\n" + each("CUT\nREFUSE 1\n", "x".repeat(max_line_size + 1)))
  expect inbox.next_answer() is none and inbox.next() == Request { command: :cancel }
  expect inbox.next() fails BadLine {}
}

test "a line may be as long as the limit, without its ending" {
  line = "COPY a 1 0 b = a".pad_end(max_line_size)
  var inbox = Inbox.new(5, 1000)
  inbox.add(line + "\r")
  expect inbox.next() is none
  inbox.add("\n{line} \n")
  expect inbox.next() is not none
  expect inbox.next() fails BadLine {}
}

test "there's no room once too many commands are waiting" {
  var inbox = Inbox.new(5, 14)
  for has_room in [true, false] {
    inbox.add("CANCEL\nREFUSE 1\n")
    expect inbox.next_answer() is not none and inbox.has_room() == has_room
  }
}
