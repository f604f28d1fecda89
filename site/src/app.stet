import site
import ./desk { Desk }
import ./inkwell { Inkwell }
import ./kit
import ./tally { Tally }
import ./toolbox { Toolbox, advice_on }
import ./wetness { Wetness }

const config = site.Config { base: "./", wasm: ["site/src/easel"] }

view Page() {
  <main class="studio dark">
    <header><h1>"Ink on Wet Paper"</h1></header>
    <Toolbox/>
    <Desk/>
    <footer><p role="status">{advice_on(kit.tool)}</p><Wetness/></footer>
    <aside><Inkwell/><Tally/></aside>
  </main>
}
