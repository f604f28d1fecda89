# Reviews

## 2027-01-08, at e88c737

I read the code and its claims, and drove the built page in headless Chromium by mouse, touch and
keys, in real time. I found two bugs. Both take two tabs, and both lose a painting.

These held:
- An island stayed untouched under mirrored Water, Ink and Wash that began outside it or on its wax,
  and under Wet it all. The counts of soot and blue were exact through bleeding, drying and
  blotting. A dry painting kept every pixel under the Blotter and the Hair dryer, and over a reload.
- Mirror worked by its switch and by M, on a wide sheet and on a phone's. Saved pictures were the
  same with it on and off. Wax warned when only its mirrored side met water.
- In 21 windows from 320 by 568 to 1366 by 625, the switch was in view whenever the tools were.
- I also tried 25 Undos and Redos after 22 strokes, odd seeds, shortcuts inside the menu and the
  dialogs, and a double click where "Replace my painting" appears.

I didn't try another browser or a real phone.

### Bugs

**1. A quick double Undo in a lesson erases another tab's painting, without a word.**

1. With nothing kept, open tab A, and leave it on the opening lesson.
2. In tab B, draw Black ink from (100,200) to (400,200), press Dry it now, and close the tab.
3. In A, double-click Undo, or press Ctrl+Z twice, so that both come before the next frame. Reload.

B's line should come back, as it does after one Undo or two slow ones. The first Undo only leaves
the lesson, and the second has nothing to undo. README.md says that the kept sheet is the one that
you last changed, and nothing was changed in A.

Instead the sheet is blank. The kept soot went from 6,832,431 units to 0, with no question or
warning, and no way back. With the processor slowed four to six times, as on a slow device, presses
120 to 200 ms apart did this in 9 of 24 tries. At full speed, presses 80 to 100 ms apart never did.
In a page test, `double_click("Undo")` shows it.

**2. An open "Join this lesson?" promises an Undo that won't bring the painting back.**

1. In tab A, draw a line. Start "Hidden colors", click the sheet, and leave the question open.
2. In tab B, draw a second line, press Dry it now, and close the tab.
3. Go back to A, read the question, press Replace my painting, and then Undo.

README.md says that if the kept painting is another tab's, Undo won't bring it back, "and the
question says so". It should say that in step 3.

It still said "The kept painting will be replaced by the lesson's sheet. Undo brings it back only
during this visit." Undo brought back only A's line (2,335,423 units of soot, where the kept
painting had 9,167,898), and B's line was gone for good. The warning about another tab did show,
dimmed behind the dialog.

### For the owner to decide

I saw each of these. README.md allows or names the first four, which can cost a painter some work.

1. **Should an old tab ask before it replaces a newer painting?** Leave tab A on its own blank
   sheet, paint in tab B, and close B. A shows no warning, and one tap of Water there erases B's
   painting for good, even after Undo. If A has dye it does warn, but only that A's sheet isn't
   kept, and not that a touch will erase the other. Lessons and New sheet do ask or say so.
2. **Should Mirror paint an island when your hand is on open paper?** Draw a wax box from (80,130)
   to (160,210), switch Mirror on, and tap Ink at (420,170). The island gets a black dot at
   (119,170). Undo takes it back.
3. **Is it all right that joining doesn't ask when local storage is full?** With it full, leave tab
   A on the opening lesson, paint in B, and close B. One tap on the lesson replaces B's painting,
   with no question.
4. **Is it all right to lose the last stroke on closing?** A stroke that had been held for eight
   seconds was lost whole by a reload. So was a finished one on a wet sheet, when the tab closed 50
   ms after the lift. After 150 ms it was kept.
5. **Should New sheet offer the wide paper?** A first painting in a window under 600 px wide is 400
   by 420. Every new sheet after it is too, even at 1280 by 800 and after a reload. This loses
   nothing, and README.md doesn't mention it.
