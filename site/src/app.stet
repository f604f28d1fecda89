import site
import widgets/dialog
import widgets/toasts
import widgets/tooltips
import ./consent
import ./desk { Desk }
import ./device { KeptFiles, Stopwatch, ThisDevice }
import ./drawer
import ./editions
import ./inkwell { Inkwell }
import ./invitation { Invitation }
import ./keys
import ./kit
import ./studio
import ./tally { Tally }
import ./teacher
import ./toolbox { Toolbox, advice_on }
import ./top_bar { TopBar }
import ./warning { Warning }
import ./wash_controls { WashControls }
import ./wetness { Wetness }

with KeptFiles, Stopwatch = ThisDevice {}

const config = site.Config { base: "./", wasm: ["site/src/easel"] }

// Nothing can get round the drawer's care not to write over a painting.
claim never uses Storage.set_file except [drawer.put_away]
claim never uses editions.begin except [drawer.take_over, drawer.put_away]

// And only a question, or New sheet's dialog, can give up another tab's.
claim never uses editions.give_up_kept except [consent.ask, studio.start_sheet]

// Nor can anything get round the question that comes before joining a lesson.
claim never uses studio.join_lesson except [studio.begin_change, studio.offer_to_join]

view Page() {
  <main class="studio dark" on.keydown={keys.hear(event)}>
    <TopBar/>
    <Toolbox/>
    <Desk/>
    <div class="notices"><Warning/><Invitation/></div>
    <footer><p role="status">{teacher.caption else advice_on(kit.tool)}</p><Wetness/></footer>
    <aside>
      if kit.tool == :wash { <WashControls/> }
      <Inkwell/>
      <Tally/>
    </aside>
    <dialog.ConfirmDialog/>
    <toasts.ToastList/>
    <tooltips.Tooltips/>
  </main>
}
