#!/usr/bin/env -S python3 -B
"""The page paints, and keeps its sheet, at an address that the browser doesn't treat as secure."""
from painter import open_studio, until

with open_studio(["--host-resolver-rules=MAP paper.test 127.0.0.1"], name="paper.test") as tab:
    assert not tab.run("isSecureContext")
    tab.mouse("mouseMoved", 50, 50)
    tab.draw((100, 100), (200, 100))
    until("the line shows", lambda: tab.is_black(150, 100))
    assert tab.text(".toast, .alert") == ""

    until("the sheet is kept", lambda: tab.run("localStorage.length == 2"))
    tab.reload()
    until("the line is back", lambda: tab.is_black(150, 100))

    # A browser hides many of its functions here, so every other kind of input is tried too.
    tab.send("Browser.setDownloadBehavior", behavior="deny")
    box = tab.run("document.querySelector('#sheet').getBoundingClientRect().toJSON()")
    tab.click("Ink")
    for kind, x in [("touchStart", 100), ("touchMove", 200), ("touchEnd", 200)]:
        finger = {"x": box["x"] + box["width"] * x / 540, "y": box["y"] + box["height"] * 2 / 3}
        tab.send("Input.dispatchTouchEvent", type=kind, touchPoints=[finger])
    until("the finger's line shows", lambda: tab.is_black(150, 240))

    tab.run("document.querySelector('#sheet').focus()")
    for key in ["ArrowUp", " ", "m", "w", " ", "s", " ", "x", " ", "b", " ", "h", " ", "a"]:
        for kind in ["keyDown", "keyUp"]:
            tab.send("Input.dispatchKeyEvent", type=kind, key=key)
    until("the sheet is wet", lambda: tab.text("#wetness") == "100% wet")

    tab.dry()
    tab.click("Save picture")
    until("the picture is saved", lambda: "Saved." in tab.text(".toast"))
    for label in ["Undo", "Redo", "New sheet", "Start this sheet", "Show me", "Hidden colors"]:
        tab.click(label)
    until("the lesson has begun", lambda: tab.text("#wetness") != "Dry")
    assert "went wrong" not in tab.text() and tab.text(".alert") == ""
