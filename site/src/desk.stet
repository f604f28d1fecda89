// The sheet as it lies on the desk. The tool's outlines and Mirror's line are drawn over the canvas
// and not on it, so they're never in a saved picture.
import browser
import ./hand
import ./kit
import ./mirror { Wing }
import ./point { Point }
import ./studio
import ./teacher
import ./tool { Grip }

pub view Desk() {
  live paper = studio.report.paper

  <div class="desk">
    <div class="sheet" style.--shape={F64(@paper.width) / F64(@paper.height)}>
      <canvas
        id="sheet"
        role="application"
        tabindex="0"
        aria-label="The sheet. The arrow keys move the tool, and Space holds it down."
        on.mount={await studio.run(element)}
        on.pointerdown={hand.pointer_down(event)}
        on.pointermove={hand.pointer_move(event)}
        on.pointerup={hand.pointer_up(event)}
        on.pointercancel={hand.pointer_up(event)}
        on.pointerleave={hand.pointer_leave()}
        on.touchend={hand.touch_end(event)}
        on.keydown={hand.key_down(event)}
        on.keyup={if event.key == " " { hand.release_space_bar() }}
        on.blur={hand.release_space_bar()}
      ></canvas>
      <svg viewBox="0 0 {@paper.width} {@paper.height}" aria-hidden="true">
        if kit.is_mirrored { <line class="middle" x1="50%" x2="50%" y2="100%"/> }
        if hand.place is some(place) {
          for wing in Wing.all {
            if kit.grip.has(wing) {
              <Outline grip={kit.grip} place={wing.place(place, @paper.width)}/>
            }
          }
        }
        if teacher.tool is some((grip, place)) { <Outline grip={grip} place={place}/> }
      </svg>
    </div>
  </div>
}

view Outline(grip: Grip, place: Point) {
  <circle class="halo" cx={place.x} cy={place.y} r={grip.radius()}/>
  <circle class="outline" cx={place.x} cy={place.y} r={grip.radius()}/>
}
