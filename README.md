# Ink on Wet Paper

Wet parts of a sheet and touch them with black ink, which creeps along the fibers and comes apart
into orange and blue. It's a web page, written in Stet. Stet's pages are experimental, and this one
has only been tried in Chromium.

    stet run --watch    # serves it at http://127.0.0.1:8080 (needs Node 22.15 or later)
    stet test           # runs the tests, some of them in Chromium
    stet prove          # proves the claims
    stet release        # writes the site to site/dist

## Using it

The page opens by painting a butterfly in black ink. Join in, or choose **Use your own sheet**.
**Show me** has three more lessons.

- Brush on **Water**, and draw through it with **Ink**. On dry paper the ink keeps its line. Hold
  the brush still to make a puddle, which wakes even dry ink.
- Pick one of six inks, or mix your own from five dyes. The test strip shows how it will bleed.
- Draw with **Wax** first, to keep some paper white.
- Stop a bleed with the **Hair dryer**, or with the **Blotter**, which lifts color too. Wet paper
  nearby will seep back in, so to stop everything at once, press **Dry it now**.
- **Save picture** downloads a PNG. **New sheet** offers three papers, and a seed for their fibers.
- The keyboard button lists the shortcuts. The arrow keys and Space paint too.

## The rules, and what's proved

These are proved for every sheet, for calls that return. That nothing panics is only tested.

**Each dye is counted in whole units, and only blotting removes any.** As time passes, the total of
each dye stays exactly the same. Only the blotter lowers it, and only the pen raises it. The count
of dye on the sheet that's given to the page is the sum over all its cells.
(`Sheet`, `Sheet.tick`, `Easel.run`, `Easel.report`)

**Water moves from wetter paper to drier.** When two cells trade water, the wetter gives to the
drier, never so much that they change places, and none is made or lost. Over the whole sheet,
seeping leaves no cell wetter than the wettest was. (`seep`, `spread`)

**Water never crosses wax.** A waxed cell is always dry, and no tool changes it. However time
passes, an area of any shape that wax fences off gains no water and no dye. (`Sheet.tick`, `Sheet.dab`)

**A dry area stays unchanged until it's wetted again.** Time changes nothing about a dry cell that
no water reaches, and no tool changes its dye without wetting it. (`Sheet.tick`, `Sheet.dab`)

A sheet on which nothing ever moved would keep those rules too. So it's only tested that water does
spread, that it follows the fibers, that the dyes separate in order and that the paper dries. The
same goes for where a stroke lands, that a line of wax has no gaps, the colors, Undo, the lessons,
keeping the sheet, and all that the page shows. Of a saved picture, the tests check the size and
that it changes with the painting.

## Where the brief was silent

- Undo, Redo, a new sheet and a lesson each swap the whole sheet for another, so the rules apply to
  each sheet and not across a swap. Undo goes back 20 steps, and brings back the water too.
- Wax is the one thing that can be added to a dry area without wetting it. It seals any dye under
  it, doesn't stick to wet paper, and can't be scraped off.
- Wax stops water from creeping into a loop. A brush, or **Wet it all**, can still wet the inside.
- Water also leaves by evaporating. A wash dries in about 22 seconds, and a puddle takes longer. On
  a slow device time runs slower, and in a hidden tab it stops.
- The browser keeps one sheet between visits, which is the one that was last painted on in any tab.
  A lesson doesn't replace it, unless you join in. Undo's steps and your own mix aren't kept.
- There's no opening lesson if a sheet was kept, or if the device asks for reduced motion.

## The code

It's all in site/src.

| Part | Files |
|-|-|
| The rules, with no vars or views | `dye`, `cell`, `seep`, `spread`, `dab`, `sheet`, and `area` for the claims' terms |
| Paper, tools and color | `paper`, `point`, `ink`, `tool`, `stroke`, `picture`, `packing` |
| The way in to those, which runs as Wasm | `easel` |
| The lessons | `script`, `lesson` |
| The page's state and effects | `studio`, `hand`, `kit`, `teacher`, `canvas`, `drawer`, `saving` |
| The views | `app`, `desk`, `toolbox`, `inkwell`, `strip`, `swatch`, `tally`, `wetness`, `top_bar`, `paper_shop`, `keys` |

It uses Stet's look, icons, dialog, menus, toasts, tooltips, shortcuts, data table and undo.
It leaves out extra/zoomable, since a drag on the sheet has to paint and can't also pan.
