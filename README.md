# Ink on Wet Paper

This is a web page for watercolor beginners who want to play with bleeding ink without wasting
paper. You wet parts of a sheet and touch them with black ink, which creeps along the fibers and
comes apart into orange and blue.

It's written in Stet. Stet's pages are experimental, and this one has only been tried in Chromium.

## Running it

You need Stet, and Node 22.15 or later. Run this in the project's folder, and then open
http://127.0.0.1:8080.

    stet run --watch

To put the page on a site, run `stet release`, which writes it to site/dist.

## Your first painting

1. On a first visit the page paints a butterfly. Press **Use your own sheet** to get a blank one.
2. **Water** is already in your hand. Drag it across the middle of the sheet, from left to right.
3. Choose **Ink**, and draw a line down through the wet band. The line stays sharp on dry paper, and
   in the water it grows orange and blue fringes.
4. After about three seconds, press **Dry it now** to stop the bleed.
5. Press **Save picture**, which downloads ink-on-wet-paper.png.

Next, try another of the six inks, or mix your own from five dyes. The test strip shows how it will
bleed. **Wax** keeps paper white, **Wash** lays thin coats, and **Mirror** paints both wings of a
butterfly at once. **Show me** has four more lessons, and **New sheet** offers three papers and a
seed for their fibers. The keyboard button lists the shortcuts.

## What's proved and what's only tested

The proofs set limits on what time and the tools can do to a sheet's dye, water, wax and islands.
The sections below give each rule once, and say whether it's proved or only tested.

The page paints by giving commands to `Easel.run`, such as a press, a drag or a *tick*, which is a
hundredth of a second on the sheet. The proofs are of that function, for every sheet, whenever it
returns. They don't reach across Undo, Redo, a new sheet, a lesson or a reload, each of which swaps
the whole sheet for another. A tool that's held down presses again before each tick, and what's said
of time applies after that press.

Three things are only tested throughout:

- **That anything happens.** A sheet on which nothing moved, with tools that left no mark, would
  keep the proved rules too.
- **The page itself,** such as which commands it sends, what it shows and what it asks.
- **That nothing panics.** Indexes and the ranges of types are checked at run time, wherever the
  compiler hasn't ruled a mistake out. No proved rule relies on a check of its own answer.

## The rules

### Dye and water

These are proved (`Easel.run`, `is_fair_tick`, `seep`, `seep_pair`, `Easel.report`):

- Each dye is counted in whole units, and time leaves its total exactly the same. Only the Blotter
  lowers it, and only Ink and Wash raise it. The page is given the right counts of dye on the sheet
  and of wet cells.
- When two cells trade water, the wetter gives to the drier, and never ends up the drier of the two.
- In a tick, a cell only gets wetter if one within four steps of it was at least as wet as it
  becomes. Water never piles up, so the amount above any given level can't grow.
- A tick takes at most 6 units of water a cell into the air.
- A dry cell stays unchanged until it's wetted again, except that you can wax it.

These are only tested:

- Water spreads along the fibers, the dyes separate in order, and the paper dries. A wash takes
  about 22 seconds, and a puddle takes longer.
- A tick does nothing but trade between neighbors. The proofs would let nearby wet cells swap their
  water, or pass dye over up to three dry cells.
- Time runs slower on a slow device, and stops in a hidden tab.

### The tools

These are proved (`is_fair_outcome`, `is_fair_use`, footprint.stet):

- Water adds water, Ink and Wash add water and dye, the Hair dryer takes water, the Blotter takes
  water and dye, and Wax coats paper, but only if it's dry. None does anything else.
- A tool changes no cell beyond its radius, and none once it's lifted. A stroke that was mirrored
  when it was pressed may also change cells within that radius of its mirrored place.
- A tool trails the hand by less than a quarter of its radius, and Wash not at all.
- Wet it all only adds water. Dry it now takes all the water, and changes nothing else.

These are only tested:

- Each tool has its own size, strength and path. The proofs take the radius and the path from the
  code, so tests measure strokes against a plain line.
- Holding Water still makes a puddle, which wakes even dry ink.
- The Hair dryer and the Blotter stop a bleed, though wet paper nearby will seep back in.
- The arrow keys and Space paint too, and Shift makes the arrows' steps small.

### Wax and islands

An *area* is all the unwaxed cells that are joined side to side. An *island* is an area that touches
no edge of the sheet, and has fewer than half of the sheet's cells. Its wax isn't part of it.

These are proved (`Sheet`, `is_fair_tick`, island.stet, `has_left_dry_islands`, `Stroke.dab_wing`):

- A waxed cell is always dry, and no tool changes it. So wax seals any dye under it, and can't be
  scraped off.
- Water never crosses wax. As time passes, an area of any shape gains no water and no dye. Even
  where a line of wax fences nothing off, water has to go around it.
- A stroke of Water, Ink or Wash changes only the area that was under its middle when it was
  pressed, however it's dragged or held. If it's pressed on wax or off the sheet, it may change any
  area that isn't an island. Each side of a mirrored stroke follows this rule for itself.
- Unless your hand presses on an island, such a stroke changes no island, wet or dry. A mirrored
  side that alone would begin on one acts as if it were pressed on wax.
- A dry island stays dry, and its dye unchanged, unless such a stroke begins on it.
- Wet it all leaves islands as they are.

These are only tested:

- A stroke can reach all of its area, so a press inside one of two mirrored loops paints both. Wet
  it all wets every area that isn't an island. Areas are compared with a slow search, since the
  claims only set limits, and share the code's `Paper.cell_under` to find the cell under a press.
- The other tools work on islands as they do anywhere else.
- A loop of wax has no gaps on dry paper, and the page warns of a stroke of it that meets wet.
- A tool can't feel water through wax, and a pen only feels it in the areas that its stroke may
  change. So a wash outside an island doesn't pull a puddle onto it.

### Wash

Wash has Water's nine sizes. A *coat* is 20 units of each dye, times its drops, times the
**Strength**, which goes from 1 to 9.

These are proved (`Easel.run`, `is_fair_wash`, `has_taken`, `has_kept_damp_dye_still`):

- A stroke keeps the settings that it was pressed with.
- It adds at most one coat to a cell, however it's moved or held, even where its mirrored sides
  overlap. Wet paper can still carry more dye in from the cell's neighbors.
- A cell holds at most 65,535 units of a dye. It takes what fits, and only that is counted.
- Wash never raises a cell's water above a fixed level, and takes none from wetter paper.
- On a wholly dry sheet a **Damp** stroke moves no dye, then or as it dries.

These are only tested:

- A stroke adds a whole coat to each cell that it covers, on top of the dye that's there, and the
  next stroke adds another. Only the brush's outermost three cells may get less, where the edge
  follows the fibers. A later pass of that stroke makes them up to one coat.
- **Wet** leaves as much water as a moving Water brush, so its colors run and it wakes dry ink. A
  Damp coat dries in about three seconds. Held still, either keeps the paper as wet as it left it,
  and makes no puddle.
- A **Graded** coat is whole in the row where the stroke was pressed, even if that's off the sheet.
  Above and below, it falls evenly to nothing at half the sheet's height from that row, with each
  dye rounded down. Further off, the brush leaves only its water.
- Choosing an ink or changing its drops keeps Wash in hand. From any other tool it picks Ink.
- While Wash is in hand its three controls show, without moving the sheet. The test strip then shows
  one, two and three coats, which are Wet, Damp or Graded as the brush is, and dried in between. New
  sheet's dialog shows the ink bleeding whichever tool is in hand.

### Mirror

While **Mirror** is on, any tool also works at the *mirrored place*, which is in the same row, and
as far from the right edge as your hand is from the left. The proved rules above hold with it on.
These are only tested:

- The mirrored side has the same size, ink and settings, and appears as you paint. It begins in the
  cell that mirrors the one under your hand, or off the sheet if your hand is.
- Nothing on the sheet is copied, and each side bleeds along its own fibers, so the wings come out
  alike but not identical. Where they overlap, the Blotter and the Hair dryer work twice.
- A stroke stays mirrored, or not, as it was when you pressed. One Undo takes back both sides.
- The switch is in view wherever the tools are, M flips it, and it starts off at each visit.
  Switching it changes nothing on the sheet, isn't a step of Undo, and doesn't join a lesson.
- A faint line shows the sheet's middle, and a second outline shows the mirrored place. They follow
  the switch at once, even during a stroke or a lesson, and are never in a saved picture.
- Lessons and test strips are never mirrored, and the teacher's tool gets no second outline.

### Lessons, Undo and new sheets

These are proved (`Easel.run`, `Easel.packed`, `Easel.report`):

- Until you join a lesson, it changes neither this tab's own sheet nor what Undo and Redo hold, and
  yours is the sheet that the page is given to keep. The page is told rightly whether yours has any
  dye or wax.
- A new sheet is blank.

These are only tested:

- Undo goes back 20 steps, and brings back the water too.
- There's no opening lesson if a sheet was kept, or if the device asks for reduced motion.
- Every way of joining a lesson asks first if your own sheet has any dye or wax, or if another tab
  has kept a sheet since this one opened. It also asks if the kept sheet hasn't been read yet, or if
  no frame has shown your last change. Otherwise joining is immediate.
- A lesson plays on behind its question, and after you decline. Accepting makes the lesson's sheet
  yours.
- Joining a lesson or starting a new sheet replaces the kept sheet. One Undo brings this tab's old
  sheet back, but only during this visit, and never brings back another tab's. The question or the
  dialog says which of those applies.

### Keeping a painting

The browser keeps one sheet between visits, which is the one that you last changed in any tab, by a
tool, Undo, Redo or a new sheet. These are only tested:

- The sheet comes back as it was. Undo's steps, your own mix and the tools' settings aren't kept,
  and a stroke may be lost if the tab closes in the middle of it.
- While the browser can't keep the sheet, the page says so and advises saving a picture, until the
  sheet is kept again. A warning covers neither the sheet nor a control.
- If the browser fails to read the kept sheet, that tab never writes over it, so it has nothing to
  ask. It says that it can't keep the new one.
- If what's kept turns out not to be a sheet, the page says so, and copies it to the key
  "sheet.unread" before the next painting replaces it. Nothing reads that copy back.

The tests fake a failed read and a slow device, by the ports in device.stet. No test can hold up a
read, so joining a lesson while the kept sheet is loading has only been tried by hand.

### Two tabs, and the questions

No tab replaces another tab's painting unless you agree. One step of that is proved: the kept sheet
is written only when the latest look found no other tab's painting that you haven't given up
(`drawer.put_away`). That proof relies on Stet's experimental model of a page. The compiler checks
that nothing else writes the kept sheet, that only a question or New sheet's dialog gives one up,
and that only `studio.begin_change` and its question join a lesson.

That the look is right is only tested, and so are these:

- While the kept sheet is another tab's, a tool, Wet it all, Dry it now, Undo and Redo ask first.
  The question says that Undo won't bring that painting back, and that reloading shows it. Accepting
  keeps this tab's sheet, and the tab asks no more until another tab keeps one again.
- New sheet's dialog and a lesson's question get no second question. An Undo or Redo with nothing to
  bring back asks nothing and replaces nothing.
- The touch, key or button that raises any question leaves no mark. Declining, or Escape, changes
  nothing.
- An open question says what's true when you answer it. Its words change when the kept sheet becomes
  another tab's, or stops being so, and a yes to the old words replaces nothing.
- A tab whose own sheet has dye or wax warns once another tab's has replaced it, at the latest when
  it's next shown, and advises saving a picture.
- A sheet that another tab has begun to write counts as kept, unless the browser then refuses it. A
  tab that only goes on keeping the same sheet as it dries raises no question or warning elsewhere.
- If another tab keeps a sheet while a stroke is down here, the stroke is finished but isn't kept.
  The next change asks.

### The screen and saved pictures

It's proved that the picture that's given to the page has each cell's color in that cell's place
(`Easel.picture`). These are only tested:

- The colors are right, on the screen and in a saved picture.
- A saved picture is drawn afresh from the sheet, so it always shows the painting. Every save checks
  that its canvases weren't lost. If the browser can't make it, the page says so and saves nothing.
- If the browser resets its graphics, the sheet, its grain and the test strips come back by
  themselves once it has recovered.
- On a phone that's held sideways, the whole sheet, the six tools, Mirror and any warning show
  without scrolling. A lesson's invitation covers none of the sheet.
- The page paints over plain HTTP too. There a browser reports only one move of the pointer a frame,
  so a very quick curve has more corners.

## Known limits

- A narrow first sheet makes later sheets narrow.
- A small sideways phone cuts off the counts of dye.
- A passing message can cover Dry it now.
- A double click in a dialog can mark the sheet.
- A stroke goes on until its release arrives.
- After the site's data is cleared, the warning blames another tab until the next change is kept.
- Tabs know each other's sheets by ids in local storage, so they can miss each other in a browser
  that stores files but has no room for an id.

## The code

    stet prove          # proves the claims
    stet test           # runs the tests, some of them in Chromium
    stet test --scripts # also drives the built site, by the Python scripts in test/

The rest is in site/src. To read the proved rules, start at `Easel.run` in easel.stet.

| Part | Files |
|-|-|
| The rules, with no vars or views | `dye`, `cell`, `seep`, `spread`, `dab`, `reach`, `island`, `sheet` |
| The claims' terms | `area`, `footprint` |
| Paper, tools and color | `paper`, `point`, `mirror`, `ink`, `wash`, `tool`, `stroke`, `picture`, `packing` |
| The way in to those, which runs as Wasm | `easel` |
| The lessons | `script`, `lesson`, `teacher` |
| The page's state and effects | `studio`, `pace`, `hand`, `kit`, `canvas`, `saving`, `device` |
| Keeping the painting | `keeper`, `drawer`, `editions`, `consent` |
| The views | `app`, `desk`, `toolbox`, `wash_controls`, `inkwell`, `strip`, `swatch`, `tally`, `wetness`, `warning`, `invitation`, `top_bar`, `paper_shop`, `keys` |
| What the tests share | `painter`, `ways`, `failing_files`, `png_reader`, `easel_steps` |

A test file is named for its subject, and the tests of two tabs are in the folder two_tabs. Undo and
sessions in two tabs are compared with a plain list of sheets, and a mirrored stroke with two plain
ones. Recorded hashes guard each tool's marks.

The page uses Stet's look, icons, dialog, menus, toasts, tooltips, shortcuts, data table and undo.
It leaves out extra/zoomable, since a drag on the sheet has to paint and can't also pan.
