// The dialog in which the painter chooses a new sheet.
import widgets/dialog
import ./consent
import ./editions
import ./kit
import ./paper { Kind, Paper, Seed }
import ./strip { Strip }
import ./studio

table character_of(kind: Kind) -> Str {
  :cotton   => "Soft bleeds with frilled edges"
  :mulberry => "Long fibers that pull ink into whiskers"
  :filter   => "Fine and even, for wide, clean rings"
}

pub view PaperShop(on.close) {
  var kind = studio.report.paper.kind
  var seed: Seed? = Seed.of(1 + Random.below(9999))

  // This tab may not have heard yet of a sheet that another has kept.
  task look_again { editions.refresh() }

  fn start() {
    chosen = @seed else return
    if studio.start_sheet(Paper { ..studio.report.paper, kind: @kind, seed: chosen }) { on.close() }
  }

  <dialog.Dialog aria-label="Choose a paper" on.close={on.close()}>
    <form on.submit={start()}>
      <hgroup>
        <h2>"Choose a paper"</h2>
        <p>{consent.cost_of_new_sheet}</p>
      </hgroup>
      <div class="papers">
        for choice in Kind.all {
          <button
            type="button"
            class="plain paper"
            aria-label={choice.label}
            aria-pressed={@kind == choice}
            on.click={@kind = choice}
          >
            <span><strong>{choice.label}</strong><small>{character_of(choice)}</small></span>
            <Strip kind={choice} seed={@seed else 1} mix={kit.mix}/>
          </button>
        }
      </div>
      <label>
        "Fiber seed"
        <input
          aria-label="Fiber seed"
          aria-describedby="seed-hint"
          inputmode="numeric"
          required
          value={edit @seed}
        />
        <small id="seed-hint">
          "From 1 to 9999. A seed always grows the same fibers, and this sheet's is {studio.report.paper.seed}."
        </small>
      </label>
      <footer>
        <button type="button" on.click={on.close()}>"Cancel"</button>
        <button class="primary" disabled={@seed is none}>"Start this sheet"</button>
      </footer>
    </form>
  </dialog.Dialog>
}
