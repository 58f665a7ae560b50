# Notes

## Rules that always hold
1. My paste gives me all of the selection that it began with, or tells me that it failed, even if
   something new is copied meanwhile.
2. Once the application that I copied from has gone, I'm only offered formats that I can have whole.
3. I never get a lossy conversion when the original is available.
4. A paste labeled `original` gives the bytes that I announced for that name, and never another
   format's.
5. My application isn't asked for data until someone pastes it or I quit.
6. When my application quits, no other choice that fits in memory would have preserved more formats,
   counting every name. Its own UTF-8 or UTF-16LE text is saved, if it hands that over and a set
   that has it fits and preserves as many.
7. What's saved never takes more than the memory limit.
8. However many names my data has, it's saved once and takes its memory once, and either all of
   those names are saved or none is.
9. If my application answers in time, its data isn't lost because the server was paused, busy
   writing to it, or filled by other people's pastes.
10. A paste that I resume sends me no byte twice, and skips none.
11. Until I resume it, my stopped paste counts as ended. It keeps no owner waiting and no saved copy
    in memory, and slows nobody.
12. Text from HTML is the same however it's cut into pieces, and in a plain table each value is in
    the row and column that it had.

## Other rules

### Connections
- There's no sign-in, so any program on the same machine can read and replace the clipboard.
- Only a COPY that has an alias may be longer than 36,736 bytes, and it may have up to 65,920.
- A client is disconnected if it closes its sending side, if a message of its takes 30 seconds to
  arrive, or if it reads nothing for 60 seconds while the server writes to it.

### Pasting and resuming
- A paste isn't cached, so each one fetches from the owner afresh until the format has been saved.
- A paste never switches to another format or source, even if its own fails or FORMATS has changed.
- A replaced selection's copy is only kept while that group is being pasted, so a stopped paste of
  it can't count on someone who's pasting another. It goes sooner if a newer rescue needs its
  memory. Such copies go largest first, and their pastes fail with `gone` if their owner has left.
- A resumed paste's FETCH is a new one, with its own ticket, its own 30 seconds and the last place
  in line. An answer to the FETCH from before it stopped is dropped.

### A fetch's turn and its 30 seconds
- An owner is sent up to 8 FETCHes at a time for pastes, oldest first. A FETCH holds its turn until
  it's answered or 30 seconds old, even if its paste has ended. A rescue's FETCH is sent at once, on
  top of those.
- A FETCH times out if its answer hasn't wholly reached the server's side of the connection in 30
  seconds.
  - For a paste, they start when it wants the piece. They include its wait for a turn, and behind
    messages that the owner hasn't read, so a crowd of pastes can fail though their owner is
    answering. For a rescue, they start once the server has been able to write its FETCH.
  - If the server gets to their end late, it can't tell when the input arrived, so all of it counts.
    It also waits as long again, up to 2 seconds, and afresh each time the oldest FETCH is answered.
  - While the server waits to write to an owner, it takes that owner's answers ahead of its other
    commands. It reads up to 16 MiB of those, or as little as 16 KiB if memory is short. An answer
    may be behind any that it hasn't read, so that owner's FETCHes don't time out until it has.

### Quitting
- Only the current selection is saved. A new COPY ends a rescue that's under way, and its owner gets
  an empty SAVED.
- A rescue fetches its groups smallest first, and doesn't ask again for a piece that failed.
- An owner that disconnects without QUIT has nothing saved. One that disconnects partway through
  keeps the groups that had arrived whole and haven't given way.
- All of a quitting owner's formats are on offer until it leaves, so new pastes can put BYE off
  without end. After that, a conversion labeled `lossy` may stand in for one that wasn't saved.

### Choosing what to save
- Derived formats count as preserved, just as announced ones do. So UTF-8 text, from which two more
  formats can be derived, counts for more than one picture.
- Each text format in a group is checked by itself. So if UTF-8 `é` is also named as Latin-1, only
  what's derived from the Latin-1 counts as lossy.
- In README.md's order of sets, the owner's own UTF-8 or UTF-16LE text counts even if it's
  malformed, and having both is no better than having one. Each name counts as an original. Sets
  that still tie go by these, in turn:
  - The one that keeps the most whole copies wins, and a group is one copy.
  - Of the groups that have a text format, the set without the last on which the two differ wins. A
    group's place in its owner's order is its first name's.
  - The other groups go by the fewest bytes in all, and then likewise by doing without the last one
    that has an alias. Those with no alias go by size, and then by their owner's order.
- During a rescue, a whole copy gives way to one that hasn't arrived exactly when all of these are
  true. It isn't brought back if the owner then disconnects, so there may be nothing left on offer.
  - The server has chosen again, after a group wasn't handed over or a text turned out unfaithful,
    and the new set leaves the copy out. So that set is better than any that keeps all the whole
    copies, supposing that what hasn't been tried yet will arrive and be faithful.
  - The server is about to ask for the first piece of a group in that set, and all of that group
    doesn't fit in the memory that's free.
  - It still doesn't fit once any larger copies that the set leaves out have gone. Of two that are
    the same size, the later in their owner's order goes first.

### Memory
- Nothing is written to disk, so the clipboard is empty after a restart.
- `--memory` counts the saved bytes alone, and not bookkeeping or the pieces on their way to
  clients. The server won't start unless 11/16 of the process's memory can hold that much with its
  bookkeeping, two clients and about six more pieces. Bookkeeping adds at least a third, unless
  `--piece-size` is a power of two from 64 KiB up.
- There's room for fewer than 1,024 clients if the process has less than 8 GiB of memory or about
  1,400 file descriptors, or if `--memory` leaves too little for them. Each is allowed 640 KiB and
  just over five pieces, which is 2 MiB by default. The server logs the number as it starts.

### Converting text
- A byte order mark is converted like any other character.
- A `lossy` conversion turns malformed text into U+FFFD, or `?` in Latin-1.

### Text from HTML
- Scripts, styles and titles are left out. The server has no browser's parser, so a script ends at
  its first `</script>`.
- All that's in a `<textarea>` is text, up to its end tag or the end of the page. So is a CDATA
  section inside SVG, where references aren't decoded. Both have their white space collapsed like
  any other text.
- Each element that the HTML standard shows as a block starts a line, even `<body>`. The tags of
  `select`, `option` and SVG's `text` count as a space, and all of a list's options are pasted.
- A `<pre>` lasts until its own end tag, or the end of the cell that it began in. A `</pre>` inside
  a cell doesn't end one that began outside that cell. If its text ends with a line feed, the edge
  of a block or a row adds no other.
- Of several `white-space` declarations in a style, the last that a browser knows wins, unless only
  an earlier one is `!important`. An inner element's style never turns kept white space off.

### Tables in HTML
- In a cell, white space, the edges of blocks and `<br>` add nothing before the first word or after
  the last. Between two words, any run of block edges and `<br>` gives one line break. White space
  that's written as a reference, such as `&#9;`, counts too, but `&nbsp;` is a word.
- The end tags of cells and rows may be left out, and so may `<table>`. White space and `<br>` add
  nothing between cells or rows. A caption, or any other text that's in no row, is treated like text
  outside tables from its first word on. A stray word between two cells shares the first's column.
