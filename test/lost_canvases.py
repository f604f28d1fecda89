#!/usr/bin/env -S python3 -B
"""Whichever canvases the browser loses, and in whatever order it restores them, the page ends up
as it was, and never saves a wrong picture meanwhile."""
import random

from painter import open_studio, until

# A lost canvas is blank, and ignores all drawing until it's restored.
LOSABLE_CANVASES = """
window.pens = []
for (const { prototype } of [HTMLCanvasElement, OffscreenCanvas]) {
  const getContext = prototype.getContext
  prototype.getContext = function (...options) {
    const pen = getContext.apply(this, options)
    if (!pens.includes(pen)) pens.push(Object.assign(pen, { isLost: window.isNextLost?.() }))
    return pen
  }
}
for (const { prototype } of [CanvasRenderingContext2D, OffscreenCanvasRenderingContext2D]) {
  prototype.isContextLost = function () { return this.isLost === true }
  for (const name of ['drawImage', 'putImageData']) {
    const draw = prototype[name]
    prototype[name] = function (...what) { if (!this.isLost) draw.apply(this, what) }
  }
}
window.setLost = (i, isLost) => {
  Object.assign(pens[i], { isLost }).reset()
  pens[i].canvas.dispatchEvent(new Event(isLost ? 'contextlost' : 'contextrestored'))
}
"""

chance = random.Random(1)


def lose_and_restore(tab, lost, can_save):
    for i in lost:
        tab.run(f"setLost({i}, true)")
    if can_save:
        assert tab.save() == picture, f"a wrong picture was saved without canvases {lost}"
    for i in chance.sample(lost, len(lost)):
        tab.run(f"setLost({i}, false)")
        tab.pass_frames(1)


with open_studio(first_script=LOSABLE_CANVASES) as tab:
    tab.draw((100, 200), (400, 200))
    tab.dry()
    count = tab.run("pens.length")
    picture = tab.save()

    # These show each kind of test strip, and add its canvases to those that can be lost.
    live = list(range(count))
    for label in ["Ink", "Wash", "New sheet"]:
        first_new = tab.run("pens.length")
        tab.click(label)
        tab.pass_frames(2)
        new = list(range(first_new, tab.run("pens.length")))
        live += new
        before = tab.settled_canvases()
        for lost in [[i] for i in new or live] + [live]:
            lose_and_restore(tab, lost, can_save=label == "Ink")
            until(f"canvases {lost} are back after {label}", lambda: tab.canvases() == before)

    # If a canvas that's made for saving is lost too, the page has to say so and save nothing.
    tab.click("Cancel")
    for which in range(3):
        tab.reload()
        tab.run(f"{{ let made = 0; window.isNextLost = () => made++ == {which} }}")
        tab.click("Save picture")
        until("the page answers", lambda: tab.text(".toast") != "")
        assert "couldn't make the picture" in tab.text(".toast") and "Saved" not in tab.text()
