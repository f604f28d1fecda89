#!/usr/bin/env -S python3 -B
"""The question about another tab's painting isn't asked without cause, nor answered by accident."""
from painter import open_studio, until

# A page test can only fill all of the storage at once.
NO_ROOM_FOR_FILES = """
IDBObjectStore.prototype.put = () => { throw new DOMException('Full', 'QuotaExceededError') }
"""


def kept_edition(tab):
    return tab.run("localStorage.getItem('sheet-edition')")


with open_studio() as tab:
    with tab.in_another(NO_ROOM_FOR_FILES):
        tab.draw((100, 200), (400, 200))
        until("it's refused", lambda: "can't keep" in tab.text(".alert"))
    tab.pass_frames(30)
    tab.draw((100, 100), (200, 100))
    until("the line is kept", lambda: kept_edition(tab))
    assert tab.text("dialog, .alert") == ""

    own = kept_edition(tab)
    with tab.in_another():
        tab.draw((100, 200), (400, 200))
        until("the other line is kept", lambda: kept_edition(tab) != own)
    until("this tab warns", lambda: tab.text(".alert"))

    # The second half of a double click lands on the button that the first half brought up.
    tab.click("Wet it all")
    until("it asks", lambda: tab.text("dialog"))
    box = tab.run(tab.button("Replace that painting") + ".getBoundingClientRect().toJSON()")
    tab.click("Keep that painting")
    until("the question has gone", lambda: tab.run("!document.querySelector('dialog')"))
    for count in [1, 2]:
        for kind in ["mousePressed", "mouseReleased"]:
            tab.send(
                "Input.dispatchMouseEvent", type=kind, button="left", clickCount=count,
                x=box["x"] + box["width"] / 2, y=box["y"] + box["height"] / 2)
        tab.pass_frames(6)
    assert "another tab" in tab.text("dialog")
    tab.reload()
    assert tab.is_black(250, 200)
