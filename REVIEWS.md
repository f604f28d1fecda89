# Reviews

## 2027-01-08, at e88c737

I read the code and its claims, and drove the built page in headless Chromium by mouse, touch and
keys, in real time. I found two bugs. Both take two tabs, and both lose a painting.

These held:
- An island stayed untouched under mirrored Water, Ink and Wash that began outside it or on its wax,
  and under Wet it all. The counts of soot and blue were exact through bleeding, drying and
  blotting. A dry painting kept every pixel under the Blotter and the Hair dryer, and over a reload.
- Mirror worked by its switch and by M, on a wide sheet and on a phone's. Saved pictures were the
  same with it on and off. Wax warned when only its mirrored side met water.
- In 21 windows from 320 by 568 to 1366 by 625, the switch was in view whenever the tools were.
- I also tried 25 Undos and Redos after 22 strokes, odd seeds, shortcuts inside the menu and the
  dialogs, and a double click where "Replace my painting" appears.

I didn't try another browser or a real phone.

### Bugs

**1. A quick double Undo in a lesson erases another tab's painting, without a word.**

1. With nothing kept, open tab A, and leave it on the opening lesson.
2. In tab B, draw Black ink from (100,200) to (400,200), press Dry it now, and close the tab.
3. In A, double-click Undo, or press Ctrl+Z twice, so that both come before the next frame. Reload.

B's line should come back, as it does after one Undo or two slow ones. The first Undo only leaves
the lesson, and the second has nothing to undo. README.md says that the kept sheet is the one that
you last changed, and nothing was changed in A.

Instead the sheet is blank. The kept soot went from 6,832,431 units to 0, with no question or
warning, and no way back. With the processor slowed four to six times, as on a slow device, presses
120 to 200 ms apart did this in 9 of 24 tries. At full speed, presses 80 to 100 ms apart never did.
In a page test, `double_click("Undo")` shows it.

**2. An open "Join this lesson?" promises an Undo that won't bring the painting back.**

1. In tab A, draw a line. Start "Hidden colors", click the sheet, and leave the question open.
2. In tab B, draw a second line, press Dry it now, and close the tab.
3. Go back to A, read the question, press Replace my painting, and then Undo.

README.md says that if the kept painting is another tab's, Undo won't bring it back, "and the
question says so". It should say that in step 3.

It still said "The kept painting will be replaced by the lesson's sheet. Undo brings it back only
during this visit." Undo brought back only A's line (2,335,423 units of soot, where the kept
painting had 9,167,898), and B's line was gone for good. The warning about another tab did show,
dimmed behind the dialog.

### For the owner to decide

I saw each of these. README.md allows or names the first four, which can cost a painter some work.

1. **Should an old tab ask before it replaces a newer painting?** Leave tab A on its own blank
   sheet, paint in tab B, and close B. A shows no warning, and one tap of Water there erases B's
   painting for good, even after Undo. If A has dye it does warn, but only that A's sheet isn't
   kept, and not that a touch will erase the other. Lessons and New sheet do ask or say so.
2. **Should Mirror paint an island when your hand is on open paper?** Draw a wax box from (80,130)
   to (160,210), switch Mirror on, and tap Ink at (420,170). The island gets a black dot at
   (119,170). Undo takes it back.
3. **Is it all right that joining doesn't ask when local storage is full?** With it full, leave tab
   A on the opening lesson, paint in B, and close B. One tap on the lesson replaces B's painting,
   with no question.
4. **Is it all right to lose the last stroke on closing?** A stroke that had been held for eight
   seconds was lost whole by a reload. So was a finished one on a wet sheet, when the tab closed 50
   ms after the lift. After 150 ms it was kept.
5. **Should New sheet offer the wide paper?** A first painting in a window under 600 px wide is 400
   by 420. Every new sheet after it is too, even at 1280 by 800 and after a reload. This loses
   nothing, and README.md doesn't mention it.

## 2027-01-08, at 0a4e00f

The last review covered two tabs, islands and Mirror, so I looked at what the browser can do to the
page, at the largest counts and at the rest of the small layouts. I drove the release build in
headless Chromium, and found three bugs. None loses the kept painting. The code hasn't changed since
the two bugs above were found, and I didn't try them again.

These held:
- With every cell full, each dye's count was 12,740,004,000, as it should be, and the counts still
  added up after blotting. The Wasm's memory stayed near 100 MB over 600 changes of the mix, 40 new
  sheets and 40 lessons.
- A mirrored Damp stroke that crossed itself and rested left one flat coat. A diamond of the
  thinnest wax kept an inky puddle in.
- With storage blocked, or its quota used up, the page warned, and a refused sheet left the older
  one whole. It kept the next stroke after the site's data was cleared. Going Back to it warned that
  another tab's sheet had replaced its own.
- Shortcuts worked with the focus on a slider, on the switch or on nothing, and with Caps Lock.
- I also tried all five lessons on a phone's sheet, a stylus, forced colors, and 3,000 random moves,
  clicks and keys, which raised no error.

I didn't try another browser or a real phone.

### Bugs

**1. Over plain HTTP, no tool can be dragged.**

1. Serve site/dist by `http://` under any name but localhost, as you would to try it on a phone at
   home. I pointed a made-up name at the loopback address, by Chromium's `--host-resolver-rules`.
2. Pick Ink, and drag from (100,100) to (200,100), by mouse or by finger.

That should draw a line, as it does on the loopback address, where it leaves about 2,424,000 units
of soot. README.md doesn't say that the page needs HTTPS, and taps, keys and keeping all work there.

Instead there's only a dot at the press, of about 90,000 units, and (150,100) is bare. The page says
"Something went wrong." Each move over the sheet, even with no button down, throws
`TypeError: r.getCoalescedEvents is not a function`.

**2. After the browser resets its graphics, a dry painting vanishes, and Save picture saves an empty
file.**

1. Draw a line of Ink, and press Dry it now.
2. Make the browser lose its canvases, as it does when its GPU process restarts. I used DevTools'
   `Browser.crashGpuProcess`, with canvases accelerated (`--enable-gpu --use-angle=swiftshader
   --ignore-gpu-blocklist --enable-gpu-rasterization`).
3. Wait until the browser has restored them, and press Save picture.

The line should still show, and be in the picture. A dry area stays unchanged, and the page still
counts its 7,376,026 units of soot.

Instead the sheet and the test strip were blank, in both of two tries. The page said "Saved.", and
every pixel of the PNG was transparent. The next stroke brought the painting back, but without the
paper's grain. A reload brought back both. Until then, a painter has every reason to think that the
painting is gone, and to start a new sheet over it.

**3. On a small phone that's held sideways, the counts of dye can't be read.**

At 667 by 375, draw one line of Black ink from (100,200) to (400,200), and scroll the side panel to
"Units of dye". It should show 15,960,095 for Orange and 10,647,322 for Blue, under two headings.

It shows "Oran15,960,…" and "Blue10,647,…", and "On the sheet" and "Blotted off" are printed over
each other. The headings and names are too wide at 740 by 360 too, and only just at 844 by 390. An
upright phone shows them whole.

### For the owner to decide

1. **May a toast cover the button that it asks for?** At 844 by 390, press Wet it all, and then draw
   with Wax or save a picture. "Dry it first" or "Dry the sheet first" then lies over Dry it now,
   for five seconds or so, and a tap on the button's middle does nothing while the ink runs on. At
   1280 by 800 it covers half of the button.
2. **Should a double click in a dialog reach the sheet?** With Ink in hand, double-click Cancel in
   New sheet. The second click leaves a black dot on the painting. Start this sheet does the same to
   the new sheet, so it takes two Undos to get the old one back.
3. **Should a stroke end when the mouse moves with no button down?** If a release never arrives and
   the window keeps the focus, the tool goes on painting under the bare pointer. A context menu may
   swallow one, but I could only show it by leaving the release out. Likewise, a stroke goes on
   after the left button is let go, for as long as the right one is held.
