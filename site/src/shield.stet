// The first half of a double click can close a dialog, and leave the rest to land on whatever it
// hid. Stet drops that click, but a tool or a slider works as soon as it's pressed. So a press on a
// dialog leaves a small, clear shield for a moment, beneath it and over the rest of the page.
import browser
import ./rules/point { Point }

// This is as long as most systems allow between the halves of a double click.
const double_click_time = 500ms

// `at` is in pixels from the window's corner.
data Cover { at: Point, is_for_mouse: Bool }

var cover: Cover? = none

// Each press that the shield takes keeps it up, so a triple click does no more.
action raise(wanted: Cover) {
  restart if running

  @cover = wanted

  // If the page is busy past the first wait, the second lets a tap that was held up arrive.
  await sleep(double_click_time - 100ms)
  await sleep(100ms)
  @cover = none
}

// A press outside a dialog lands on its backdrop, which counts as part of it.
task watch_dialogs {
  window.on_pointerup(event => {
    if event.target_element?.closest("dialog") is none { return }
    at = Point(event.client_x, event.client_y)
    raise(Cover { at, is_for_mouse: event.pointer_type == "mouse" })
  }, capture: true)

  await until false
}

pub view Shield() {
  if @cover is some(cover) {
    <div
      class="shield"
      class.small={cover.is_for_mouse}
      style.left="{cover.at.x}px"
      style.top="{cover.at.y}px"
      on.pointerdown={raise(cover)}
      on.mousedown={event.prevent_default()}  // It would move the focus, and select text.
    ></div>
  }
}
