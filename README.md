# Large Clipboard Handover

This is a clipboard server for a desktop, which lets even a huge paste outlive the application that
it was copied from.

Applications talk to it over TCP. One that copies something is the *owner* of that *selection*. It
only announces the formats that it can supply, and the server fetches them in checked pieces as
others paste. When the owner quits, the server saves the set of formats that preserves the most
within its memory limit, which is called a *rescue*.

## Copy, quit and paste
Build the server and start it. It runs until you press Ctrl-C.

```sh
stet build
tmp/main --port 7070
```

Then run this in another terminal. It plays an editor that copies some HTML and quits, and then a
viewer that pastes what was saved as plain text.

```sh
python3 - <<'END'
import socket, zlib

def connect():
    return socket.create_connection(("127.0.0.1", 7070)).makefile("rwb")

def send(client, line, body=b""):
    print(">", line)
    client.write(line.encode() + b"\n" + body)
    client.flush()

def receive(client):
    line = client.readline().decode().strip()
    print("<", line)
    return line.split()

def size_and_crc(data):
    return f"{len(data)} {zlib.crc32(data):08x}"

html = b"<b>hi</b>"
editor = connect()
send(editor, f"COPY text/html {size_and_crc(html)}")
receive(editor)
send(editor, "QUIT")
while (words := receive(editor))[0] != "BYE":
    if words[0] == "FETCH":
        ticket, offset, size = words[1], int(words[4]), int(words[5])
        piece = html[offset:offset + size]
        send(editor, f"PIECE {ticket} {size_and_crc(piece)}", piece)

text = b""
viewer = connect()
send(viewer, "PASTE text/plain;charset=utf-8")
while (words := receive(viewer))[0] not in ("END", "FAILED"):
    if words[0] == "DATA":
        text += viewer.read(int(words[1]))
if words[0] == "END":
    print("Pasted:", text.decode())
END
```

With a fresh server, it prints this. `>` marks a line that a client sends, and `<` one that it
receives.

```
> COPY text/html 9 2b5d94e0
< COPIED 1
> QUIT
< FETCH 1 1 text/html 0 9
> PIECE 1 9 2b5d94e0
< SAVED text/html
< BYE
> PASTE text/plain;charset=utf-8
< BEGIN 1 text/plain;charset=utf-8 lossy
< DATA 2 d8932aac
< END 2 d8932aac
Pasted: hi
```

## Options
The server listens on 127.0.0.1, at the port that `--port` gives. `--memory` is how many bytes it
may save (256 MiB by default), and `--piece-size` is how many it fetches at a time (256 KiB by
default, and 1 MiB at most).

It sets memory aside for each client's pastes, so in a small process it admits fewer clients. If
`--memory` wouldn't leave room for two, or an option is bad, it exits with code 2.

## The protocol
A message is a line of words. Sizes are in bytes, and a `crc` is zlib's CRC-32 in hex. A format's
`name` is up to 255 visible ASCII characters, which the server turns to lower case. No newline
follows the bytes of a PIECE or a DATA.

| Send | Receive |
|-|-|
| `COPY`, then `name size crc` or `name = earlier` for each of up to 128 formats | `COPIED selection`, the number of the new selection. With no formats, this clears the clipboard |
| `FORMATS` | `FORMATS selection`, then `name fidelity` for each format on offer. The selection is 0 until the first COPY |
| `PASTE name` | `BEGIN selection name fidelity`, any number of `DATA size crc` that are each followed by their bytes, and `END size crc`. Or `FAILED reason` at any point |
| `RESUME` | The rest of your last paste, if it stopped partway. See [Resuming](#resuming) |
| `CANCEL` | `FAILED canceled` if a paste was running, and otherwise nothing |
| `QUIT` | FETCHes for what's to be saved, and then `SAVED` with the names of those formats. `BYE` follows once no paste needs you, and the connection closes. You can leave sooner, but then those pastes fail |

An owner keeps its connection open, and can be sent these between any two messages, even in a paste
of its own:

| Receive | Do |
|-|-|
| `FETCH ticket selection name offset size` | Send `PIECE ticket size crc` followed by those bytes, or `REFUSE ticket`. Answer every one. The selection may be one that has since been replaced |
| `RELEASE selection` | Free that selection. It has been replaced, and nobody is pasting it |

**A paste has only succeeded when END arrives.** After `timeout`, `refused`, `corrupt` or
`canceled`, you may keep its data for RESUME to complete. After any other failure, or if the
connection closes or you don't resume, discard it.

| FAILED | Because |
|-|-|
| `unavailable` | The format isn't on offer, or there's nothing to resume. There's no BEGIN |
| `gone` | The owner has left, and there's no saved copy, or no longer one. Or the selection that you're resuming has been replaced, and nobody is pasting it |
| `refused` | The owner sent REFUSE |
| `corrupt` | A piece had the wrong size or crc |
| `changed` | The pieces together don't have the crc that was announced |
| `malformed` | The source of a `lossless` conversion isn't valid text |
| `timeout` | A piece didn't arrive within 30 seconds. One that did counts, however late the server gets to it |
| `canceled` | You sent CANCEL or QUIT |

`ERROR busy` answers a PASTE or RESUME during a paste, or a COPY, PASTE, RESUME or QUIT after QUIT.
The connection is closed after `ERROR bad-request`, `ERROR full` (there's room for up to 1,024
clients) and `ERROR stopping`.

## Resuming
`RESUME` carries on the last PASTE of its own connection, if that stopped with `timeout`, `refused`,
`corrupt` or `canceled`. It gets the same BEGIN, DATA for just the bytes that haven't been sent, and
an END with the size and crc of the whole paste. Here the server has `--piece-size 4`.

    editor   > COPY a 10 a684c7c6
    editor   < COPIED 1
    terminal > PASTE a
    terminal < BEGIN 1 a original
    editor   < FETCH 1 1 a 0 4
    editor   > PIECE 1 4 a6669d7d
    editor   > 0123
    terminal < DATA 4 a6669d7d
    terminal < 0123
    editor   < FETCH 2 1 a 4 4
    editor   > REFUSE 2
    terminal < FAILED refused
    terminal > RESUME
    terminal < BEGIN 1 a original
    editor   < FETCH 3 1 a 4 4
    editor   > PIECE 3 4 4d0ca3eb
    editor   > 4567
    terminal < DATA 4 4d0ca3eb
    terminal < 4567
    editor   < FETCH 4 1 a 8 2
    editor   > PIECE 4 2 0943260c
    editor   > 89
    terminal < DATA 2 0943260c
    terminal < 89
    terminal < END 10 a684c7c6

- You can resume any number of times, however much later, and even in the middle of a character or a
  tag that's being converted. The owner is only asked for what's lacking and hasn't been saved.
- Until it's resumed, a stopped paste counts as ended. It doesn't put off RELEASE or BYE, and keeps
  no saved copy. If the rest can't then be had, RESUME gets `FAILED gone`, with no BEGIN.
- RESUME gets `FAILED unavailable` if you haven't pasted, or if your last paste ended with END or
  failed for any other reason, even with no BEGIN.

## Aliases
`name = earlier` announces an *alias*: a format with exactly the bytes of a name that comes before
it in the same COPY. A name with a size and crc, and all of its aliases, make a *group*. Here a
terminal gives its text three names, and it's fetched once.

    terminal > COPY text/plain;charset=utf-8 5 3610a686 text/plain = text/plain;charset=utf-8 UTF8_STRING = text/plain
    terminal < COPIED 1
    terminal > QUIT
    terminal < FETCH 1 1 text/plain;charset=utf-8 0 5
    terminal > PIECE 1 5 3610a686
    terminal > hello
    terminal < SAVED text/plain;charset=utf-8 text/plain utf8_string
    terminal < BYE
    editor   > PASTE UTF8_STRING
    editor   < BEGIN 1 utf8_string original
    editor   < DATA 5 3610a686
    editor   < hello
    editor   < END 5 3610a686

- `earlier` may itself be an alias. If it doesn't come before its alias, or a name is repeated, the
  COPY gets `ERROR bad-request`. Formats that merely share a size and crc stay separate.
- An alias is an original like any other, and is converted if it's named as a text format. Every
  FETCH names its group's first name.
- A group counts once against `--memory`, and its names are saved, fail or give way together. Each
  name counts as a format when the server chooses, so a large group may beat several small formats.
- If a group wasn't saved, but a conversion supplies one of its text formats, then its names that
  aren't text formats *follow* that one, with the same label and bytes. Of several, they follow the
  one with the best label, and then the earliest announced. FORMATS lists them last. They count as
  preserved if they're `lossless`.

## Conversions
A format's `fidelity` is `original`, `lossless` or `lossy`, and the server uses the best there is.

| From | To `text/plain;charset=utf-8` or `text/plain;charset=utf-16le` | To `text/plain;charset=iso-8859-1` |
|-|-|-|
| UTF-8 or UTF-16 text | lossless | lossy: `?` replaces what it lacks |
| Latin-1 text | lossless | |
| `text/html`, in UTF-8 | lossy: the markup is dropped | lossy |

In text from HTML, each row of a table that has a cell takes a line, and one tab goes between each
cell and the next, empty or not. Merged cells, cells of several lines and a table inside a cell
aren't laid out. They may shift columns, as may a tab inside `<pre>`, but they lose no word and join
no two.

White space is kept inside `<pre>`. Outside tables, it's also kept inside a `<div>` or `<span>`
whose own `style` attribute sets `white-space` to `pre` or `pre-wrap`. **Styles change nothing else,
and nothing inside a table.** So text that's hidden by a style or an attribute is pasted.

A format is *preserved* if it's still on offer after its owner quits, and hasn't become lossy. As
the server saves a text, it tries that text's lossless conversions. If the text is malformed, or a
result differs from the owner's own version of that format, then it's *unfaithful*, and all that's
derived from it counts as lossy. The server then chooses again, as it does if the owner fails to
hand a format over.

Of the sets that preserve the most formats, the server saves one that has the owner's own UTF-8 or
UTF-16 text, and after that it goes by the most originals. **A set that preserves more formats still
wins, even if the text is then lossy.** With `--memory 5`, UTF-8 `5 €` is saved in place of Latin-1
`5 ?` and one other format, but not in place of that Latin-1 and two others.

## What's proved and what's tested
Each rule below is sure in one of three ways.
- A **proved** rule holds for every input to one step of the server, such as choosing a set or
  handing out a piece. `stet prove` checks the proofs.
- A **checked** rule is verified by the server each time, and the paste fails if it doesn't hold.
- A **tested** rule has held in every case that `stet test --scripts` tries. Any rule that isn't
  listed as proved or checked is at most tested.

The code that runs the steps in order, and that reads and writes messages, is only tested. Contents
are compared by size and CRC-32, so two that share both can't be told apart.

### What's on offer
These rules are proved:
- A COPY makes just what was announced the current selection, and nothing else changes which one is.
- FORMATS lists every format that can be had from an original that's saved or whose owner is there.
- A paste begins exactly if its format is listed, and has the label that's listed.
- Labels follow the table of conversions, given which texts have been found to be unfaithful.
- An original is chosen whenever its owner is there or it has been saved. A lossy conversion is
  chosen only if there's no lossless one.
- A format that's labeled `original` is read from the group that was announced for its name.
- If a group wasn't saved but a conversion supplies one of its text formats, its names that aren't
  text formats, such as `UTF8_STRING`, are listed too. They follow whichever of its text formats has
  the best label.
- Once the server knows that the owner has left, each format on offer comes from a saved copy whose
  pieces, with no gap or overlap, make up bytes of the announced size and crc.

These are only tested:
- A COPY's line is read as the right groups, and they're kept as announced for as long as their
  selection is current or being pasted.
- The server notices that an owner has left, and finds out which texts are unfaithful.
- FORMATS is in order, and a name follows the earliest of two text formats that tie.

### Pasting
These rules are proved:
- A paste starts on the current selection, and reads one group. Nothing that another client does
  moves it to another selection, group or place in that group.
- While its group is saved, it's given the next bytes of the saved copy. Otherwise it's only given a
  piece that has the right size and the ticket that it was waiting on.
- A paste of an original sends just the bytes that it's given, in order.
- END has the size and crc of all the paste's DATA.

These are checked on every paste:
- END is sent only if what was read has the size and crc that were announced for the selection that
  the paste began with.
- A `lossless` paste doesn't reach END if its converter has met malformed text.

These are only tested:
- Nothing is fetched until it's needed. A FETCH names the right bytes, only the owner can answer it,
  each piece's crc is checked, and no ticket or piece is used twice.
- A waiting client is woken, and pastes finish while others copy, quit and crash.
- RELEASE and BYE wait for the pastes that need the owner.
- A conversion makes the right bytes. That includes all the rules for text from HTML, its tables and
  its white space.

### Resuming
These rules are proved:
- A stopped paste can be resumed if it had already read all of its group. Otherwise it can be
  resumed if both of these hold, and is `gone` if not:
  - Its selection is the current one, or someone else is still reading it.
  - The owner is still there, or the group is saved.
- It's resumed in the same group and selection, at the first byte that it hasn't read, and moves no
  other paste. For an original, that's the first byte that it hasn't sent.

These are only tested:
- The right failures can be resumed, and a stopped paste is kept until then but holds nothing up.
- A conversion that's stopped at any byte gives the DATA and END of one that never stopped.

### Timeouts
These rules are proved:
- Looking for its next piece never times a paste out by the clock.
- The step that times fetches out only fails those that are unanswered, and due by the time that
  it's given.

This one is only tested:
- A fetch times out exactly if its answer wasn't sent in time, even if the server is paused or is
  waiting to write to the owner.

### Saving
These rules are proved:
- The saved copies' bytes never add up to more than the memory limit.
- Given the groups, a limit and what's known so far of their conversions, the server chooses a set
  that fits, and no other set that fits would preserve more formats. That counts every name, and
  each group's size once. A tie goes to a set with the owner's own UTF-8 or UTF-16 text.
- SAVED only names whole copies, and names all of a group or none.
- The current selection keeps its whole copies until it's replaced, unless there's no room for the
  group that its rescue is starting.
- In making that room, a replaced selection's copy is only dropped if it wouldn't then fit.

These are only tested. For the first two, generated rescues are compared with a model that tries
every set.
- **A whole rescue ends with the best set saved,** however often it has to choose again, and all
  that's then on offer can be pasted. That includes choosing with all of `--memory`, settling the
  other ties, and storing one copy for all of a group's names.
- A whole copy gives way only as NOTES.md says, at whichever FETCH its owner disconnects.
- A replaced selection's copy is kept while it's being pasted, until a rescue needs its room.
- An owner that answers each FETCH within 3 seconds has its best set saved, however many pastes
  others begin and abandon.

### The protocol and its limits
All of this is only tested:
- Messages are read and written as described above, and up to 1,024 clients are admitted.
- The process can hold all of `--memory`, beside the slow pastes of every client that it admits. The
  memory that's set aside for each client comes from measurement.
