// Spots of color for the controls. They're worked out just as the sheet's are, so the two agree.
import ./cell { Cell }
import ./dye { Dye, Dyes, no_dyes }
import ./ink { Mix, dyes_of }
import ./picture { color_of }

// Enough of a dye to show its color well.
const sample_units = 1800

pub view DyeName(dye: Dye) {
  <span class="dye-name">
    <svg viewBox="0 0 2 2" aria-hidden="true"><Spot dyes={sample_of(dye)}/></svg>
    {dye.label}
  </span>
}

pub view InkDrop(mix: Mix) {
  <svg class="drop" viewBox="0 0 2 2" aria-hidden="true"><Spot dyes={thinned(dyes_of(mix))}/></svg>
}

view Spot(dyes: Dyes) {
  color = color_of(Cell { dyes })

  <circle cx="1" cy="1" r="1" fill="rgb({color[0]} {color[1]} {color[2]})"/>
}

fn sample_of(dye: Dye) -> Dyes {
  var dyes = no_dyes
  dyes[Int(dye)] = sample_units
  dyes
}

// At full strength most inks look black.
fn thinned(take dyes: Dyes) -> Dyes {
  for edit units in dyes { units /= 3 }
  dyes
}
