# Notes

## Open questions
None.

## Rules that always hold
1. My paste gives me all of the selection that it began with, or tells me that it failed, even if
   something new is copied meanwhile.
2. Once the application that I copied from has gone, I'm only offered formats that I can have whole.
3. I never get a lossy conversion when the original is available.
4. When an application quits, no other choice that fits in memory would have preserved more formats,
   counting every name.
5. What's saved never takes more than the memory limit.
6. My application isn't asked for data until someone pastes it or I quit.
7. When my application quits, its own UTF-8 or UTF-16LE text is saved, if it hands that over and a
   set that has it fits and preserves the most formats.
8. In a plain table that I paste as text, each value is in the row and column that it had, however
   the HTML is cut into pieces.
9. However many names my data has, it's saved once and takes its memory once, and either all of
   those names are saved or none is.
10. A paste labeled `original` gives the bytes that I announced for that name, and never another
    format's.
11. A paste that I resume sends me no byte twice, and skips none.
12. Until I resume it, my stopped paste counts as ended. It keeps no owner waiting and no saved copy
    in memory, and slows nobody.
13. If my application answers in time, its data isn't lost because the server was paused, busy
    writing to it, or filled by other people's pastes.
14. Text from HTML is the same however it's cut into pieces.

## Other rules
- A format is *preserved* if it was on offer, announced or derived, and is still on offer no more
  lossily than before. So a lossy stand-in for an original counts for nothing, and UTF-8 text, from
  which two more formats can be derived, counts for more than one picture.
- An original that wasn't saved is available only until its owner leaves. After that, a conversion
  labeled `lossy` may stand in for it.
- An owner that disconnects without QUIT has nothing saved. One that disconnects partway through
  keeps the groups that had arrived whole and haven't given way. They're fetched smallest first.
- A rescue doesn't ask again for a piece that failed.
- One set is *better* than another by the first of these that tells them apart: it preserves more
  formats; it has the owner's own UTF-8 or UTF-16LE text, even if that's malformed, and the other
  has neither; it has more originals. Each name counts as a format and as an original. Of the best
  sets, the server chooses one that keeps the most whole copies, and a group is one copy.
- A tie that's left is settled first by the groups that have a text format: the set that wins is the
  one without the last of them on which the two differ. Then the other groups go by the fewest bytes
  in all, and then likewise by doing without the last one that has an alias. Those with no alias go
  by size, and then by their owner's order. A group's place in that order is its first name's.
- Each text format in a group is checked by itself. So if UTF-8 `é` is also named as Latin-1, only
  what's derived from the Latin-1 counts as lossy.
- Only a COPY that has an alias may be longer than 36,736 bytes, and it may have up to 65,920.
- During a rescue, a whole copy gives way to one that hasn't arrived exactly when all of these are
  true. It isn't brought back if the owner then disconnects, so there may be nothing left on offer.
  - The server has chosen again, after a group wasn't handed over or a text turned out unfaithful,
    and the new set leaves the copy out. So that set is better than any that keeps all the whole
    copies, supposing that what hasn't been tried yet will arrive and be faithful.
  - The server is about to ask for the first piece of a group in that set, and all of that group
    doesn't fit in the memory that's free.
  - It still doesn't fit once any larger copies that the set leaves out have gone. Of two that are
    the same size, the later in their owner's order goes first.
- All of a quitting owner's formats are on offer until BYE, so new pastes can put BYE off without
  end. The owner is free to leave after SAVED.
- Only the current selection is saved. A new COPY ends a rescue that's under way, and its owner gets
  an empty SAVED.
- A replaced selection's copy is kept while it's being pasted, unless a newer rescue needs its
  memory. Such copies go largest first, and their pastes fail with `gone` if their owner has left.
- An owner is sent up to 8 FETCHes at a time for pastes, oldest first. A FETCH holds its turn until
  it's answered or 30 seconds old, even if its paste has ended. A rescue's FETCH is sent at once, on
  top of those.
- A paste's 30 seconds include its wait for a turn, so a crowd of pastes can fail though their owner
  is answering. They also include the time that its FETCH spends behind other messages that the
  owner hasn't read. A rescue's start once the server has been able to write its FETCH.
- An answer counts if it has wholly reached the server's side of the connection in those 30 seconds,
  however late the server gets to it. While the server waits to write to an owner, it takes that
  owner's answers ahead of its other commands.
- If the server gets to a deadline late, it can't tell when the input arrived, so all of it counts.
  It also waits as long again, up to 2 seconds, and afresh each time the oldest FETCH is answered.
- While the server waits to write to a client, it reads up to 16 MiB of that client's other
  commands, or as little as 16 KiB if memory is short. An answer may be behind any that it hasn't
  read, so that client's FETCHes don't time out until it has.
- A paste isn't cached, so each one fetches from the owner afresh until the format has been saved.
- A paste never switches to another format or source, even if its own fails. A resumed one has the
  BEGIN that it first had, whatever FORMATS now lists.
- The rest of a stopped paste can be had if its owner is there or its source is saved. Once its
  selection has been replaced, that only lasts while someone else is still reading the selection,
  and a saved source only lasts while someone is reading that source.
- After a RESUME gets `FAILED gone`, another gets `FAILED unavailable`.
- A paste that was canceled after its last piece lacks nothing, so it can always be resumed.
- A resumed paste's FETCH has a new ticket, a new 30 seconds and the last place in line. An answer
  to the FETCH from before it stopped is dropped.
- `--memory` counts the saved bytes alone, and not bookkeeping or the pieces on their way to
  clients. The server won't start unless 11/16 of the process's memory can hold that much with its
  bookkeeping, two clients and about six more pieces. Bookkeeping adds at least a third, unless
  `--piece-size` is a power of two from 64 KiB up.
- The server listens only on the loopback address, with no sign-in, so any program on the same
  machine can read and replace the clipboard.
- Nothing is written to disk, so the clipboard is empty after a restart.
- There's room for fewer than 1,024 clients if the process has less than 8 GiB of memory or about
  1,400 file descriptors, or if `--memory` leaves too little for them. Each is allowed 640 KiB and
  just over five pieces, which is 2 MiB by default. The server logs the number as it starts.
- A client that closes its sending side has disconnected, which ends its paste.
- A client is disconnected if a message of its takes 30 seconds to arrive, or if it reads nothing
  for 60 seconds while the server writes to it.
- Text from HTML leaves out scripts, styles and titles. It isn't a browser's parser, so a script
  ends at its first `</script>`.
- All that's in a `<textarea>` is text, up to its end tag or the end of the page. So is a CDATA
  section inside SVG, where references aren't decoded. Both have their white space collapsed like
  any other text.
- Each element that the HTML standard shows as a block starts a line, even `<body>`. The tags of
  `select`, `option` and SVG's `text` count as a space, and all of a list's options are pasted.
- In a table's cell, white space, the edges of blocks and `<br>` add nothing before the first word
  or after the last. Between two words, any run of block edges and `<br>` gives one line break.
  White space that's written as a reference, such as `&#9;`, counts too, but `&nbsp;` is a word.
- Text inside `<pre>` is kept as it is, even in a cell. If it ends with a line feed, the edge of a
  block or a row adds no other. A `<pre>` lasts until its own end tag, or the end of the cell that
  it began in. A `</pre>` inside a cell doesn't end one that began outside that cell.
- Of several `white-space` declarations in a style, the last that a browser knows wins, unless only
  an earlier one is `!important`. An inner element's style never turns kept white space off.
- The end tags of cells and rows may be left out, and so may `<table>`. White space and `<br>` add
  nothing between cells or rows. A caption, or any other text that's in no row, is treated like text
  outside tables from its first word on. A stray word between two cells shares the first's column.
- A byte order mark is converted like any other character. A `lossy` conversion turns malformed text
  into U+FFFD, or `?` in Latin-1.
