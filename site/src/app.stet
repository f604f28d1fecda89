import site
import widgets/toasts
import widgets/tooltips
import ./desk { Desk }
import ./inkwell { Inkwell }
import ./keys
import ./kit
import ./tally { Tally }
import ./teacher
import ./toolbox { Toolbox, advice_on }
import ./top_bar { TopBar }
import ./wetness { Wetness }

const config = site.Config { base: "./", wasm: ["site/src/easel"] }

view Page() {
  <main class="studio dark" on.keydown={keys.hear(event)}>
    <TopBar/>
    <Toolbox/>
    <Desk/>
    <footer><p role="status">{teacher.caption else advice_on(kit.tool)}</p><Wetness/></footer>
    <aside><Inkwell/><Tally/></aside>
    <toasts.ToastList/>
    <tooltips.Tooltips/>
  </main>
}
