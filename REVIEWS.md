# Reviews

## 2027-01-08, at 717802b
Two bugs, both in text from HTML. None was found in RESUME, fetching or the choice of what to save.

### Bugs
For each, COPY the HTML as `text/html` and send `PASTE text/plain;charset=utf-8`, with the default
options. Every one of these pastes ends with END. `\n` is a line feed.

**1. Words and numbers on separate lines are joined into one.**

| HTML | Right | Got |
|-|-|-|
| `<table><tr><td>Flat 4<address>12 High St</address></td></tr></table>` | `Flat 4\n12 High St` | `Flat 412 High St` |
| `<table><tr><td><center>12</center><center>34</center></td></tr></table>` | `12\n34` | `1234` |
| `<details><summary>Total</summary>due</details>` | `Total\ndue` | `Totaldue` |

These elements are blocks in HTML. README.md says that cells of several lines "lose no word and join
no two", and NOTES.md that block edges between two words of a cell give one line break. Outside a
table, too, the paste has a word that the page doesn't. Words are also joined at `figure`,
`figcaption`, `nav`, `main`, `form`, `fieldset` and `legend`.

**2. A `<textarea>` that mentions `<script>`, `<style>` or `<title>` loses the rest of the page.**
`<p>a</p><textarea>use a <script> tag</textarea><p>rest</p>` gave `a\nuse a`. NOTES.md says that
tags inside a `<textarea>` are dropped, so it should give `a\nuse a tag\nrest`, as it does with
`<b>` there. A browser shows `tag` and `rest` too.

### For the owner to decide
README.md or NOTES.md allows each of these, but each was seen, and could hurt a user.

1. **One bad piece during QUIT loses the format for good.** An owner handed over three of four
   pieces and stalled for 30 seconds. It got an empty SAVED and BYE, and nothing was on offer. One
   wrong crc does the same. A paste can now be resumed after either. Should a rescue ask again?
2. **Canceled pastes can cost a slow owner its rescue.** One client sent PASTE and seven RESUMEs,
   and canceled each. The owner then quit, and answered every FETCH in order, in 4 seconds each. The
   rescue's timed out behind eight that nobody wanted, and nothing was saved.
3. **Some stalls can't be resumed.** An owner that stalls for 30 seconds partway through sending a
   PIECE is disconnected. The paste got `FAILED timeout`, RESUME got `FAILED gone`, and nothing was
   on offer. A pasting client that read nothing for 70 seconds was reset, so it has to start again.
4. **Someone else's COPY ends a stopped paste.** RESUME got `FAILED gone` with the owner still
   connected. The paste would have finished if it hadn't stopped.
5. **Question marks can be labeled `lossless`.** With Latin-1 `5 ?` and HTML `<b>5 €</b>` announced,
   UTF-8 is pasted as `5 ?`, `lossless`. With `--memory 12`, only the Latin-1 is saved.
6. **A whole copy is dropped for one that may never come.** A paste of 200 MiB from a saved copy got
   `FAILED gone` when a newer owner announced 100 MiB, quit and refused the first FETCH. With
   `--memory 5`, Latin-1 `5 ?` gave way to UTF-8 `5 €`, the owner disconnected, and neither was left.
7. **A character that no browser shows can move a table's values down a row.** A byte order mark
   before `<table>` takes a line of its own. So does the line feed that HTML ignores just after
   `<pre>`: `<tr><td><pre>\na</pre><td>b` gave an empty line before `a` and `b`.

### What else was tried
All of this ran on the built server, over real sockets, and gave the right answers.
- 3,900 random rescues with aliases, refusals, empty formats and unfaithful texts, against a search
  of every set that was written for this review. All that was then on offer was pasted.
- Six clients pasting, canceling and resuming while two owners copied, refused, corrupted, answered
  twice, quit and crashed, with pieces of 1 to 7 bytes. The 43,490 pastes that reached END had the
  right bytes, going by Python's codecs for conversions.
- RESUME after two real timeouts in a row, and past 4 GiB of a saved copy. Eight stopped pastes of
  200 MiB selections held no memory.
- 1,000 pastes at once during a QUIT, 60,000 copies in a row, 128 long names, and conversions of up
  to 256 MiB, which kept another client waiting for 0.1 s at most.
- A stranger's PIECE and RESUME, odd names and numbers, overlong lines, an HTTP request, and SIGTERM
  during a paste.

### What's called proved
In a scratch copy, all 141 claims were still proved with these five slips made together: a rescue
plans for no memory, every FETCH has the same ticket, a paste is given the same piece again, RELEASE
is sent for a selection that's in use, and BYE doesn't wait for a paste that needs the owner. The
program has none of them. README.md now says that those jobs are only tested. It also said that a
group is fetched only once, but one that gives way can be chosen and fetched again, as happened in
41 of the 3,900 rescues.
