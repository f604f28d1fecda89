#!/usr/bin/env -S python3 -B
"""The page paints, and keeps its sheet, at an address that the browser doesn't treat as secure."""
from painter import open_studio, until

with open_studio(["--host-resolver-rules=MAP paper.test 127.0.0.1"], name="paper.test") as tab:
    assert not tab.run("isSecureContext")
    tab.mouse("mouseMoved", 50, 50)
    tab.draw((100, 100), (200, 100))
    until("the line shows", lambda: tab.is_black(150, 100))
    assert tab.text(".toast, .alert") == ""

    until("the sheet is kept", lambda: tab.run("localStorage.length == 2"))
    tab.reload()
    until("the line is back", lambda: tab.is_black(150, 100))
