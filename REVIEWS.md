# Reviews

## 2027-01-08, at 717802b
Two bugs, both in text from HTML. None was found in RESUME, fetching or the choice of what to save.

### Bugs
For each, COPY the HTML as `text/html` and send `PASTE text/plain;charset=utf-8`, with the default
options. Every one of these pastes ends with END. `\n` is a line feed.

**1. Words and numbers on separate lines are joined into one.**

| HTML | Right | Got |
|-|-|-|
| `<table><tr><td>Flat 4<address>12 High St</address></td></tr></table>` | `Flat 4\n12 High St` | `Flat 412 High St` |
| `<table><tr><td><center>12</center><center>34</center></td></tr></table>` | `12\n34` | `1234` |
| `<details><summary>Total</summary>due</details>` | `Total\ndue` | `Totaldue` |

These elements are blocks in HTML. README.md says that cells of several lines "lose no word and join
no two", and NOTES.md that block edges between two words of a cell give one line break. Outside a
table, too, the paste has a word that the page doesn't. Words are also joined at `figure`,
`figcaption`, `nav`, `main`, `form`, `fieldset` and `legend`.

**2. A `<textarea>` that mentions `<script>`, `<style>` or `<title>` loses the rest of the page.**
`<p>a</p><textarea>use a <script> tag</textarea><p>rest</p>` gave `a\nuse a`. NOTES.md says that
tags inside a `<textarea>` are dropped, so it should give `a\nuse a tag\nrest`, as it does with
`<b>` there. A browser shows `tag` and `rest` too.

### For the owner to decide
README.md or NOTES.md allows each of these, but each was seen, and could hurt a user.

1. **One bad piece during QUIT loses the format for good.** An owner handed over three of four
   pieces and stalled for 30 seconds. It got an empty SAVED and BYE, and nothing was on offer. One
   wrong crc does the same. A paste can now be resumed after either. Should a rescue ask again?
2. **Canceled pastes can cost a slow owner its rescue.** One client sent PASTE and seven RESUMEs,
   and canceled each. The owner then quit, and answered every FETCH in order, in 4 seconds each. The
   rescue's timed out behind eight that nobody wanted, and nothing was saved.
3. **Some stalls can't be resumed.** An owner that stalls for 30 seconds partway through sending a
   PIECE is disconnected. The paste got `FAILED timeout`, RESUME got `FAILED gone`, and nothing was
   on offer. A pasting client that read nothing for 70 seconds was reset, so it has to start again.
4. **Someone else's COPY ends a stopped paste.** RESUME got `FAILED gone` with the owner still
   connected. The paste would have finished if it hadn't stopped.
5. **Question marks can be labeled `lossless`.** With Latin-1 `5 ?` and HTML `<b>5 €</b>` announced,
   UTF-8 is pasted as `5 ?`, `lossless`. With `--memory 12`, only the Latin-1 is saved.
6. **A whole copy is dropped for one that may never come.** A paste of 200 MiB from a saved copy got
   `FAILED gone` when a newer owner announced 100 MiB, quit and refused the first FETCH. With
   `--memory 5`, Latin-1 `5 ?` gave way to UTF-8 `5 €`, the owner disconnected, and neither was left.
7. **A character that no browser shows can move a table's values down a row.** A byte order mark
   before `<table>` takes a line of its own. So does the line feed that HTML ignores just after
   `<pre>`: `<tr><td><pre>\na</pre><td>b` gave an empty line before `a` and `b`.

### What else was tried
All of this ran on the built server, over real sockets, and gave the right answers.
- 3,900 random rescues with aliases, refusals, empty formats and unfaithful texts, against a search
  of every set that was written for this review. All that was then on offer was pasted.
- Six clients pasting, canceling and resuming while two owners copied, refused, corrupted, answered
  twice, quit and crashed, with pieces of 1 to 7 bytes. The 43,490 pastes that reached END had the
  right bytes, going by Python's codecs for conversions.
- RESUME after two real timeouts in a row, and past 4 GiB of a saved copy. Eight stopped pastes of
  200 MiB selections held no memory.
- 1,000 pastes at once during a QUIT, 60,000 copies in a row, 128 long names, and conversions of up
  to 256 MiB, which kept another client waiting for 0.1 s at most.
- A stranger's PIECE and RESUME, odd names and numbers, overlong lines, an HTTP request, and SIGTERM
  during a paste.

### What's called proved
In a scratch copy, all 141 claims were still proved with these five slips made together: a rescue
plans for no memory, every FETCH has the same ticket, a paste is given the same piece again, RELEASE
is sent for a selection that's in use, and BYE doesn't wait for a paste that needs the owner. The
program has none of them. README.md now says that those jobs are only tested. It also said that a
group is fetched only once, but one that gives way can be chosen and fetched again, as happened in
41 of the 3,900 rescues.

## 2027-01-08, at 7016692
A second review of the same code, which looked where the first didn't. It found four more bugs, and
two of them can lose a quitting owner's data. The first review's two are still there.

### Bugs
The options are the defaults unless given. `U8` and `U16` stand for the names of UTF-8 and UTF-16LE
text. HTML is copied as `text/html` and pasted as `U8`, and each such paste ends with END.

**1. A piece that arrived in time is treated as a timeout.** README.md says that `timeout` means
"A piece didn't arrive within 30 seconds". This was seen in two ways.

*The server is paused, and a rescue is lost* (3 runs of 3).
1. The owner sends `COPY a 5 3610a686`, a client sends `PASTE a`, and the owner sends QUIT. The
   owner reads both FETCHes.
2. Send the server SIGSTOP. The owner at once answers both with `hello`, in order.
3. Send SIGCONT 33 seconds later.

The owner should get `SAVED a`, as it does if nobody is pasting. It got an empty SAVED and BYE, and
nothing was on offer. A rescue of 200 MiB beside one paste was lost likewise, in 3 runs of 4.

*The owner is slow to read a paste of its own* (3 runs of 3, with no signals).
1. A sends `COPY a 5 3610a686`, B sends `PASTE a`, and A reads the FETCH.
2. C copies 20 MiB as `big`, and quits, so that it's saved.
3. A sends `PASTE big`. A second later it sends the PIECE with `hello`. It reads nothing for 35
   seconds, where NOTES.md allows 60.

B should get `hello` and END. It got `FAILED timeout` 29 seconds after the piece was sent, and its
RESUME got `FAILED gone`. A stayed connected, and its own paste reached END.

**2. With little memory, slow pastes get a quitting owner disconnected** (6 runs of 6). Start
`STET_MEMORY=64M tmp/main --port 7070 --memory 33554432 --piece-size 1048576`, which logs that it
has room for 8 clients. The owner copies 32 MiB of `e` as `U8`. Seven clients send `PASTE U16`, and
wait 4 seconds before they read. Meanwhile the owner sends QUIT, and answers every FETCH.

The text should be saved, or the server should refuse those settings or clients. Instead the owner's
connection was reset, all seven got `FAILED gone`, and nothing was on offer. The log said
`task stopped`. With five such clients, one of them was reset. This wasn't seen with the default
piece size, or with the default `--memory` and up to 60 pastes in 512 MB.

**3. `<pre>` ends in the wrong place when it's nested.** NOTES.md says that "Text inside `<pre>` is
kept as it is", and that one "that's left open ends with its cell". `\t` is a tab.

| HTML | Right | Got |
|-|-|-|
| `<pre><pre>a</pre>if x:\n    y = 1\nz = 2</pre>` | `a\nif x:\n    y = 1\nz = 2` | `a\nif x: y = 1 z = 2` |
| `<table><tr><td><table><tr><td><pre>a</td></tr></table>\n</td><td>b</td></tr></table>` | `a\tb` | `a\n\n\tb` |

**4. Words in drop-down lists and SVG are joined or lost.** As in the first review's bug 1, the
paste has a number or a word that the page doesn't, but that review's cases don't cover these.

| HTML | Right | Got |
|-|-|-|
| `<table><tr><td><select><option>1<option selected>2<option>3</select><td>b</table>` | `2`, or the three kept apart, and then `\tb` | `123\tb` |
| `<svg><text x=0>12</text><text x=90>34</text></svg>` | `12` and `34`, kept apart | `1234` |
| `<svg><text><![CDATA[5 > 3]]></text></svg>` | `5 > 3` | `3]]>` |

### For the owner to decide
1. **An owner that's pasting slowly can't be pasted from.** A client read a 50 MiB paste at a steady
   30 KB/s, as a terminal might, and copied 5 bytes meanwhile. It answered each FETCH as soon as it
   came to it, but another client's PASTE and RESUME both got `FAILED timeout`. At 100 KB/s, the 5
   bytes took 16 seconds.
2. **Hidden text is pasted, and can change a value or its column.**
   `<span style="display:none">9</span>7` gave `97`. A `<td hidden>`, or a cell in a `<template>`,
   adds a column. An SVG icon's `<desc>` is joined to the word before it.
3. **Code that's laid out by a style loses its indentation.**
   `<div style="white-space: pre"><div>if x:</div><div>    y = 1</div></div>` gave `if x:\ny = 1`.
4. **One oversized piece loses the whole selection.** A PIECE of 1 MiB and a byte got
   `ERROR bad-request`, so its paste got `FAILED gone`, and not `corrupt`, which can be resumed.

### What else was tried
All of this ran on the built server, over real sockets, and gave the right answers.
- 15,000 conversions of random, often malformed text against Python's codecs, and 5,000 of broken
  HTML against the same in one piece, with pieces of 1 to 64 bytes. All 2,231 named character
  references, and every numeric one.
- Rescues during floods of CANCEL, PASTE and FORMATS, a rescue that took 100 seconds, 8 MiB of late
  answers before the owner read BYE, and announced sizes up to 2^56.
- Twelve rescues in a row at the largest `--memory` that a 64 MB process accepts, with five pastes
  each, at three piece sizes up to 256 KiB.
- CANCEL and RESUME inside a tag of 2,900 MiB, clients that were idle for 190 seconds, and clients
  that read 4 KB/s for 200 seconds. One that read 1 KB/s was reset by the server library.
- A restart on the same port during a paste, and a second server on a port that's in use.
- 1,000 pastes of 4 MiB at once, each of a different selection of one owner. They took 71 seconds,
  against 4 for one selection. That isn't counted as a bug, since no real user would have it.

What's called proved wasn't checked again.
