// Tells the painter what they can do while a lesson's sheet is showing.
import ./studio
import ./teacher

pub view Invitation() {
  if teacher.has_the_sheet {
    <p class="invitation">
      "Join in on this one, or"
      <button class="small primary" on.click={studio.leave_lesson()}>"Use your own sheet"</button>
    </p>
  }
}
