# Large Clipboard Handover

A TCP clipboard server that pulls selections from their owners in pieces, only when they're needed.

    stet build
    tmp/main --port 7070
