// The sheet as it lies on the desk, with the outline of the tool over it.
import browser
import ./hand
import ./kit
import ./point { Point }
import ./studio
import ./teacher
import ./tool { Grip }

pub view Desk() {
  live paper = studio.report.paper

  <div class="desk">
    <div class="sheet" style.--shape={F64(@paper.width) / F64(@paper.height)}>
      <canvas
        id="sheet"
        role="application"
        tabindex="0"
        aria-label="The sheet. The arrow keys move the tool, and Space holds it down."
        on.mount={await studio.run(element)}
        on.pointerdown={hand.pointer_down(event)}
        on.pointermove={hand.pointer_move(event)}
        on.pointerup={hand.pointer_up(event)}
        on.pointercancel={hand.pointer_up(event)}
        on.pointerleave={hand.pointer_leave()}
        on.touchend={hand.touch_end(event)}
        on.keydown={hand.key_down(event)}
        on.keyup={if event.key == " " { hand.release_space_bar() }}
        on.blur={hand.release_space_bar()}
      ></canvas>
      <svg viewBox="0 0 {@paper.width} {@paper.height}" aria-hidden="true">
        if hand.place is some(place) { <Outline grip={kit.grip} place={place}/> }
        if teacher.tool is some((grip, place)) { <Outline grip={grip} place={place}/> }
      </svg>
    </div>
  </div>
}

view Outline(grip: Grip, place: Point) {
  <circle class="halo" cx={place.x} cy={place.y} r={grip.radius()}/>
  <circle class="outline" cx={place.x} cy={place.y} r={grip.radius()}/>
}
