# Notes

## Open questions
- **What counts as a preserved format?** Any that was on offer, announced or derived, and is still
  on offer no more lossily than before. So a lossy stand-in for an original counts for nothing, and
  UTF-8 text, from which two more formats can be derived, counts for more than one picture.
- **Is an original that wasn't saved still "available"?** Only until its owner leaves. After that a
  lossy conversion may stand in for it, and is labeled `lossy`.
- **Who may connect?** The spec has no sign-in, so the server listens only on the loopback address,
  where any program on this machine can read and replace the clipboard.

## Rules that always hold
1. My paste gives me all of the selection that it began with, or tells me that it failed, even if
   something new is copied meanwhile.
2. Once the application that I copied from has gone, I'm only offered formats that I can have whole.
3. I never get a lossy conversion when the original is available.
4. When an application quits, no other choice that fits in memory would have preserved more formats.
5. What's saved never takes more than the memory limit.
6. My application isn't asked for data until someone pastes it or I quit.
