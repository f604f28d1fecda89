// Choosing an ink and mixing one, with a test strip that shows how it will bleed.
import ./dye { Dye }
import ./ink { Ink, max_drops }
import ./kit
import ./strip { Strip }
import ./studio
import ./swatch { DyeName, InkDrop }

pub view Inkwell() {
  live paper = studio.report.paper

  <section>
    <h2>"Inks"</h2>
    <div class="bottles">
      for ink in Ink.all {
        <button
          class="plain bottle"
          aria-pressed={kit.mix == ink.mix}
          on.click={kit.pick_mix(ink.mix)}
        >
          <InkDrop mix={ink.mix}/>
          {ink.label}
        </button>
      }
    </div>
  </section>
  <section>
    if kit.tool == :wash {
      <h2>"One, two and three coats"</h2>
      <Strip kind={@paper.kind} seed={@paper.seed} mix={kit.mix} wash={kit.wash}/>
    } else {
      <h2>"What's hiding in it"</h2>
      <Strip kind={@paper.kind} seed={@paper.seed} mix={kit.mix}/>
    }
    for dye in Dye.all { <Dropper dye={dye}/> }
    <p class="note">
      if kit.mix.all(drops => drops == 0) {
        "With no dye in it, this ink is only water."
      } else {
        "Mix your own. The lower dyes run further."
      }
    </p>
  </section>
}

view Dropper(dye: Dye) {
  live drops = Int(kit.mix[Int(dye)])

  <div class="dropper">
    <DyeName dye={dye}/>
    <input
      type="range"
      aria-label="Drops of {dye.name}"
      min="0"
      max={max_drops}
      value={@drops}
      on.input={kit.set_drops(dye, value)}
    />
    <span class="drops">"{@drops}"</span>
  </div>
}
