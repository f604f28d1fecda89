// The page's title, and the buttons that act on the whole painting.
import icons { Icon }
import widgets/menus
import ./keys { KeyHelp }
import ./lesson { Lesson }
import ./paper_shop { PaperShop }
import ./studio

pub view TopBar() {
  var is_choosing_paper = false

  <header>
    <h1>"Ink on Wet Paper"</h1>
    <button
      class="ghost icon"
      aria-label="Undo"
      data-tip="Undo"
      disabled={not studio.report.can_undo}
      on.click={studio.undo()}
    >
      <Icon name={icons.undo_2}/>
    </button>
    <button
      class="ghost icon"
      aria-label="Redo"
      data-tip="Redo"
      disabled={not studio.report.can_redo}
      on.click={studio.redo()}
    >
      <Icon name={icons.redo_2}/>
    </button>
    <KeyHelp/>
    <menus.Menu class="ghost" aria-label="Show me">
      view label() {
        <Icon name={icons.circle_play}/><span class="words">"Show me"</span>
      }
      for lesson in Lesson.all {
        <menus.MenuItem on.click={studio.start_lesson(lesson)}>{lesson.title}</menus.MenuItem>
      }
    </menus.Menu>
    <button class="ghost" aria-label="New sheet" on.click={@is_choosing_paper = true}>
      <Icon name={icons.file_plus}/><span class="words">"New sheet"</span>
    </button>
    <button class="primary" aria-label="Save picture" on.click={studio.save_picture()}>
      <Icon name={icons.download}/><span class="words">"Save picture"</span>
    </button>
    if @is_choosing_paper { <PaperShop on.close={@is_choosing_paper = false}/> }
  </header>
}
