#!/usr/bin/env -S python3 -B
"""The sheet, its test strip and a saved picture outlast a crash of the browser's GPU process."""
from painter import open_studio, until

ON_GPU = ["--enable-gpu", "--use-angle=swiftshader", "--ignore-gpu-blocklist",
          "--enable-gpu-rasterization", "--disable-gpu-process-crash-limit"]

with open_studio(ON_GPU) as tab:
    tab.draw((100, 200), (400, 200))
    tab.dry()
    before, counts, picture = tab.settled_canvases(), tab.text(".tally"), tab.save()
    assert tab.is_black(250, 200)

    tab.run("document.querySelector('#sheet').oncontextrestored = () => window.isRestored = true")
    tab.tell_browser("Browser.crashGpuProcess")
    assert tab.save() == picture, "a picture that's saved during the reset is different"
    until("the browser has restored the sheet's canvas", lambda: tab.run("window.isRestored"))
    until("the sheet and the strip are as they were", lambda: tab.canvases() == before)
    assert tab.text(".tally") == counts and tab.save() == picture

    # Undo still has its two steps, which are the drying and the line.
    tab.click("Undo")
    until("the line is wet again", lambda: tab.text("#wetness") != "Dry")

    # A wet sheet is drawn in every frame, even while its canvases are lost.
    tab.run("window.isRestored = false")
    tab.tell_browser("Browser.crashGpuProcess")
    until("the line is back", lambda: tab.run("window.isRestored") and tab.is_black(250, 200))
    tab.click("Undo")
    until("the line has gone", lambda: not tab.is_black(250, 200))
    assert tab.run(tab.button("Undo") + ".disabled")
