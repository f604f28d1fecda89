# Ink on Wet Paper

Wet parts of a sheet and touch them with black ink, which creeps along the fibers and comes apart
into orange and blue. It's a web page, written in Stet. Stet's pages are experimental, and this one
has only been tried in Chromium.

    stet run --watch    # serves it at http://127.0.0.1:8080 (needs Node 22.15 or later)
    stet test           # runs the tests, some of them in Chromium
    stet test --scripts # also drives the built site, by the Python scripts in test/
    stet prove          # proves the claims
    stet release        # writes the site to site/dist

## Using it

The page opens by painting a butterfly in black ink. Join in, or choose **Use your own sheet**.
**Show me** has four more lessons.

- Brush on **Water**, and draw through it with **Ink**. On dry paper the ink keeps its line. Hold
  the brush still to make a puddle, which wakes even dry ink.
- Pick one of six inks, or mix your own from five dyes. The test strip shows how it will bleed.
- Brush the ink on thinly with **Wash**, for a flat wash, a graded sky or a glaze.
- Draw with **Wax** first, to keep some paper white. To paint on an island, begin the stroke inside
  it.
- Switch on **Mirror**, or press M, to paint both wings of a butterfly at once.
- Stop a bleed with the **Hair dryer**, or with the **Blotter**, which lifts color too. Wet paper
  nearby will seep back in, so to stop everything at once, press **Dry it now**.
- **Save picture** downloads a PNG. **New sheet** offers three papers, and a seed for their fibers.
- The keyboard button lists the shortcuts. The arrow keys and Space paint too, and Shift makes the
  arrows' steps small.

On a phone that's held sideways, the whole sheet, the six tools, Mirror and any warning show without
scrolling. A lesson's invitation covers none of the sheet.

## Washes

Wash has Water's nine sizes. A *coat* is 20 units of each dye, times its drops, times the
**Strength**, which goes from 1 to 9.

- A stroke adds one coat to each cell that it covers, on top of the dye that's there. It never adds
  more, however it's moved or held, and it makes no puddle. The next stroke adds another coat.
- Only the brush's outermost three cells may get less, where the edge follows the paper's fibers. A
  later pass of that stroke makes them up to one coat.
- A cell holds at most 65,535 units of a dye. It takes what fits, and only that is counted.
- **Wet** leaves as much water as a moving Water brush, so its colors run and it wakes dry ink.
  **Damp** leaves too little to flow, so on a dry sheet it moves no dye, then or as it dries. Neither
  takes water from paper that's wetter already.
- A **Graded** coat is whole in the row where the stroke was pressed. Above and below, it falls
  evenly to nothing at half the sheet's height from that row, with each dye rounded down. Further
  off, the brush leaves only its water.
- A stroke keeps the settings that it was pressed with, and leaves waxed cells alone.
- Choosing an ink or changing its drops keeps Wash in hand. From any other tool it picks Ink.
- While Wash is in hand its three controls show, without moving the sheet, and the test strip shows
  one, two and three coats.

## Islands

An *area* is all the unwaxed cells that are joined side to side. An *island* is an area that touches
no edge of the sheet, and has fewer than half of the sheet's cells.

- Unless your hand presses on an island, a stroke of Water, Ink or Wash changes no island.
- A dry island stays dry, and its dye unchanged, unless a stroke of Water, Ink or Wash begins on it.
- A stroke of Water, Ink or Wash changes only the area that was under its middle when it was
  pressed, however far it's dragged and however long it's held. If it's pressed on wax, or off the
  sheet, it may change any area that isn't an island. With Mirror on, that goes for each side.
- **Wet it all** wets every area that isn't an island, and leaves islands as they are.
- The other tools and **Dry it now** work on islands as they do anywhere else.

## Mirror

While **Mirror** is on, any tool also works at the *mirrored place*, which is in the same row, and
as far from the right edge as your hand is from the left. It has the same size, ink and settings
there. The switch sits with the tools, is in view wherever they are, and starts off at each visit.

- Both sides appear as you paint. What's on the sheet isn't copied, and each side bleeds along its
  own fibers, so the wings come out alike but not identical.
- A stroke stays mirrored, or not, as it was when you pressed.
- It's one stroke. So one Undo takes back both sides, and Wash adds only one coat where they
  overlap.
- It begins in two places, and each side keeps to the area that was under its own middle at the
  press. So a press inside one of two mirrored loops paints both.
- Unless your hand presses on an island, a mirrored side that would begin on one acts as if it were
  pressed on wax.
- A faint line shows the sheet's middle, and a second outline shows the mirrored place. Neither is
  ever in a saved picture.
- Switching it changes nothing on the sheet, isn't a step of Undo, and doesn't join a lesson.
  Lessons and test strips are never mirrored.

## Keeping a painting

The browser keeps one sheet between visits, which is the one that you last changed in any tab, by a
tool, Undo, Redo or a new sheet. No tab replaces another tab's painting unless you agree.

- While the kept sheet is another tab's, a tool, Wet it all, Dry it now, Undo and Redo ask first.
  The question says that Undo won't bring that painting back, and that reloading shows it. New
  sheet's dialog and a lesson's question already ask, so they get no second question.
- What raised that question leaves no mark, and declining, or Escape, changes nothing. Accepting
  keeps this tab's sheet, and the tab asks no more until another tab keeps one again.
- An open question says what's true when you answer it. Its words change when the kept sheet becomes
  another tab's, or stops being so, and a yes to the old words replaces nothing.
- An Undo or Redo with nothing to bring back asks nothing and replaces nothing.
- A lesson never replaces your painting unless you agree to it. Every way of joining one asks first
  if your own sheet has any dye or wax, or if another tab has kept a sheet since this one opened.
  Otherwise joining is immediate.
- The touch, key or button that raised the question leaves no mark. Declining, or Escape, changes
  nothing, and the lesson goes on. Accepting makes the lesson's sheet yours, and one Undo brings
  your old one back.
- A new sheet replaces the kept one, and Undo brings it back only during this visit. Its dialog says
  so, or that Undo won't bring it back if it's another tab's.
- While the browser can't keep the sheet, the page says so and advises saving a picture, until the
  sheet is kept again. A tab whose own sheet has dye or wax warns likewise once another tab's has
  replaced it, at the latest when it's next shown. The warning covers neither the sheet nor a
  control.
- If the browser resets its graphics, the sheet, its grain and the test strips come back by
  themselves once it has recovered. A saved picture is drawn afresh from the sheet, so it always
  shows the painting. If the browser can't make it, the page says so and saves nothing.
- Undo's steps, your own mix and the tools' settings aren't kept, and a stroke may be lost if the
  tab closes in the middle of it.

## The rules, and what's proved

The page paints by giving commands to `Easel.run`, such as a press, a drag or a *tick*, which is a
hundredth of a second on the sheet. These rules are proved of that function, for every sheet,
whenever it returns. Start reading at `is_fair_outcome` in easel.stet.

The rules for water, dye and wax don't reach across Undo, Redo, a new sheet, a lesson or a reload,
each of which swaps the whole sheet for another. A tool that's held down presses again before each
tick, and what's said of time applies after that press.

**Each dye is counted in whole units, and only blotting removes any.** As time passes, the total of
each dye stays exactly the same. Only the blotter lowers it, and only Ink and Wash raise it. The
counts of dye on the sheet and of wet cells that are given to the page are right. (`Easel.run`,
`Easel.report`)

**Water moves from wetter paper to drier.** When two cells trade water, the wetter gives to the
drier, and never ends up the drier of the two. (`seep`, `seep_pair`) In a tick, a cell only gets
wetter if one within four steps of it was at least as wet as it becomes. Water never piles up: the
amount above any given level can't grow. A tick takes at most 6 units of water a cell into the air.
(`is_fair_tick`)

**Water never crosses wax.** A waxed cell is always dry, and no tool changes it. As time passes, an
area of any shape that wax fences off gains no water and no dye. Even where a line of wax fences
nothing off, water has to go around it. (`Sheet`, `is_fair_tick`)

**A dry island stays dry, and its dye unchanged, unless a stroke of Water, Ink or Wash begins on
it.** Such a stroke changes no area but the one that it was pressed in, whether it's dragged or
held. One that's pressed on wax or off the sheet changes no island, and nor does **Wet it all**.
With Mirror on, a stroke begins in two places, and each side keeps to its own area, or off the
islands if it acts as pressed on wax. (`Easel.run`, `has_kept_to_its_area`, `is_island`,
`Stroke.dab_wing`)

**Water, Ink and Wash change no island unless your hand presses on one,** whether Mirror is on or
off, and whether the island is wet or dry. (`Easel.run`, `has_spared_islands`)

**A dry area stays unchanged until it's wetted again,** except that you can wax it. Time changes
nothing about a dry cell unless it gets wet, and that takes water within four steps. No tool changes
its dye without wetting it. (`is_fair_tick`, `is_fair_use`)

**Each tool does only its own job, and only under itself.** Water adds water, Ink and Wash add water
and dye, the dryer takes water, the blotter takes water and dye, and wax coats dry paper. A tool
changes no cell beyond its radius, and none once it's lifted. Only a stroke that was mirrored when
it was pressed may also change cells within that radius of its mirrored place. **Wet it all** only
adds water, and **Dry it now** takes all the water and changes nothing else. (`is_fair_use`,
`is_fair_press`, `is_fair_drag`, `is_under`)

**One stroke of Wash never adds more than one coat to a cell,** however it's moved or held, at the
strength and mix that it was pressed with, even where its mirrored sides overlap. Wet paper can
still carry more dye into a cell from its neighbors. Wash never raises a cell's water above a fixed
level, however long it's held. That this is the level that a moving Water brush leaves is only
tested. (`Easel.run`, `is_fair_wash`, `has_taken`)

**A Damp stroke on a wholly dry sheet moves no dye, then or as it dries.** It leaves the sheet no
more than damp, and on such a sheet time changes no cell's dye. (`Easel.run`, `is_fair_tick`)

**A lesson leaves your own sheet alone.** Until you join in, it changes neither that sheet nor what
Undo and Redo hold, and yours is the one that the page is given to keep. The page is told rightly
whether yours has any dye or wax. This is about one tab's sheet, and not the painting that the
browser keeps. (`Easel.run`, `Easel.packed`, `Easel.report`)

It's also proved that a new sheet is blank, and that the picture that's given to the page has each
cell's color in that cell's place. (`Easel.run`, `Easel.picture`)

### Where the proofs stop

These are only tested:

- **That anything happens.** A sheet on which nothing moved, with tools that left no mark, would
  keep the rules too. Tests show that water spreads along the fibers, that the dyes separate in
  order, that the paper dries, and that **Wet it all** reaches every corner.
- **That a stroke reaches all of its area,** and **Wet it all** every area that isn't an island.
  Areas and islands are compared with a slow search on generated sheets, and painted at full size.
  The claims share the code's own `Paper.cell_under`, which finds the cell under a press.
- **That a cell gets its whole coat, or the right part of a graded one.** The proofs only say that
  it gets no more than a whole coat. Generated strokes are measured against plain lines for the
  three cells of the edge, and against the rule for a graded coat. Tests also show that the edge
  follows the fibers, and that Wet wakes ink.
- **That a tick does nothing but trade between neighbors.** The proofs of a whole tick would let
  nearby wet cells swap their water, or pass dye over up to three dry cells. Tests catch both, on
  given and generated lines of cells with wax all around.
- **A tool's size and strength, and its path.** The proofs take the radius from the code, and follow
  a drag by the code's own arithmetic. A test measures strokes against a plain straight line.
- **That the mirrored side paints, and paints alike.** Generated strokes of every tool are compared
  with two plain ones, on a sheet with lopsided wax. With Mirror off, each tool's strokes are
  compared with hashes from before there was a Mirror. That switching it changes nothing, and that
  its line and outline aren't in a saved picture, are tested through the page.
- **That the wax you draw is a fence.** Generated loops of every size of wax, with corners and
  curves, have no gaps on dry paper, and the page warns of a stroke that meets wet. Four shapes in
  the thinnest wax hold an inky puddle in, and out.
- **That a tool can't feel water through wax.** Tools that are pressed inside generated loops do the
  same however wet it is outside.
- **That your painting is kept, and comes back as it was.** No proof covers turning a sheet into
  bytes and back, telling whose sheet is kept, the questions or the warnings. Sessions in two tabs,
  with lessons, questions and reloads, are compared with a plain list of sheets, and every control
  is tried over another tab's painting.
- **Which sheet Undo and Redo bring back.** They're compared with a plain list of sheets too.
- **The colors.** That includes a saved picture, which is decoded and compared with every cell.
- **That the page outlasts plain HTTP and a reset of the graphics.** The scripts in test/ serve it
  under an insecure name, crash Chromium's GPU process, and take each canvas away in turn. That a
  picture's canvases weren't lost is checked at every save.
- **All of the page,** such as which commands it sends, what it shows and the lessons. Tests cover
  a window that loses the focus in mid-stroke, a slow device, and a kept sheet that can't be read.
  The last two use fakes of the ports in device.stet, so no test has a real browser fail a read.
  Nor can a test hold up a read, so asking while the kept sheet is still loading was tried by hand.
- **That nothing panics.** Indexes and the ranges of types are checked at run time, wherever the
  compiler hasn't ruled a mistake out. No rule above relies on a check of its own answer.

The compiler checks that only `drawer.put_away` writes the kept sheet, and it's proved to write only
when its latest look found no other tab's painting that you haven't given up. That proof relies on
Stet's experimental model of a page, and that the look is right is only tested. The compiler also
checks that only a question or New sheet's dialog can give one up, and that only `studio.begin_change` and
its question call `studio.join_lesson`.

## Where the brief was silent

- Undo, Redo, a new sheet and a lesson each swap the whole sheet for another, so the rules apply to
  each sheet and not across a swap. Undo goes back 20 steps, and brings back the water too.
- Wax is the one thing that can be added to a dry area without wetting it. It seals any dye under
  it, doesn't stick to wet paper, and can't be scraped off.
- Water also leaves by evaporating. A wash dries in about 22 seconds, and a puddle takes longer. On
  a slow device time runs slower, and in a hidden tab it stops.
- A pen only feels the water in the areas that its stroke may change, so a wash outside an island
  doesn't pull a puddle onto it.
- Wash stays right under the hand, where the other tools trail it by up to a quarter of their
  radius, since a coat's crisp edge would show that. Held still, it keeps the paper as wet as it
  left it. A Damp coat dries in about three seconds.
- The page paints over plain HTTP too. There a browser reports only one move of the pointer a frame,
  so a very quick curve has more corners.
- A graded stroke that's pressed off the sheet fades from that row all the same.
- A stroke's mirrored side begins in the cell that mirrors the one under your hand, or off the sheet
  if your hand is. A hand that presses on an island's wax hasn't pressed on the island.
- Where a mirrored stroke's two sides overlap, the Blotter and the Hair dryer work twice.
- Mirror's line and second outline follow the switch at once, even in the middle of a stroke or a
  lesson. The teacher's tool gets no second outline.
- The test strip's coats are Wet, Damp or Graded as the brush is, and are dried in between. New
  sheet's dialog shows the ink bleeding whichever tool is in hand.
- A lesson plays on behind its question. Joining also asks if the kept sheet hasn't been read yet,
  or if no frame has shown your last change. If the kept painting is another tab's, Undo brings back
  this tab's old sheet and not that one, and the question says so.
- A tab that only goes on keeping the same sheet as it dries hasn't kept another, so that raises no
  question or warning elsewhere. Tabs know each other's sheets by ids in local storage, so they
  can miss each other in a browser that stores files but has no room for an id.
- A sheet that another tab has begun to write counts as kept, unless the browser then refuses it.
- If another tab keeps a sheet while a stroke is down here, the stroke is finished but isn't kept.
  The next change asks.
- If the browser fails to read the kept sheet, that tab never writes over it, so it has nothing to
  ask. It says that it can't keep the new one. If it's read but turns out not to be a sheet, the
  page says so, and copies it to the key "sheet.unread" before the next painting replaces it.
  Nothing reads that copy back.
- There's no opening lesson if a sheet was kept, or if the device asks for reduced motion.

## Known limits

- A narrow first sheet makes later sheets narrow.
- A small sideways phone cuts off the counts of dye.
- A passing message can cover Dry it now.
- A double click in a dialog can mark the sheet.
- A stroke goes on until its release arrives.
- After the site's data is cleared, the warning blames another tab until the next change is kept.

## The code

It's all in site/src, apart from the scripts in test/.

| Part | Files |
|-|-|
| The rules, with no vars or views | `dye`, `cell`, `seep`, `spread`, `dab`, `reach`, `sheet`, and `area` for the claims' terms |
| Paper, tools and color | `paper`, `point`, `mirror`, `ink`, `wash`, `tool`, `stroke`, `picture`, `packing` |
| The way in to those, which runs as Wasm | `easel` |
| The lessons | `script`, `lesson` |
| The page's state and effects | `studio`, `hand`, `kit`, `teacher`, `canvas`, `drawer`, `saving`, `device` |
| The views | `app`, `desk`, `toolbox`, `wash_controls`, `inkwell`, `strip`, `swatch`, `tally`, `wetness`, `warning`, `invitation`, `top_bar`, `paper_shop`, `keys` |

It uses Stet's look, icons, dialog, menus, toasts, tooltips, shortcuts, data table and undo.
It leaves out extra/zoomable, since a drag on the sheet has to paint and can't also pan.
