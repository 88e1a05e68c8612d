// A click that closes a dialog may be the first of two. So for a moment, an unseen patch covers the
// page at that point, and takes the second.

// The longest that a double click takes, by most systems' default.
const double_click_ms = 500.0

// This lets in a second click that was held up while the page was busy.
const late_click_wait = 100ms

var click: PointerEvent? = none

// A key makes a click too, but with no count.
pub fn raise(event: PointerEvent) {
  if event.click_count > 0 { @click = event }
}

// The time runs from the click itself, since a visit can be slow to open.
task lower {
  restart on @click

  end = (@click?.time_stamp else return) + double_click_ms
  while await Window.next_frame() < end {}
  await sleep(late_click_wait)
  @click = none
}

pub view Shield() {
  if @click is some(click) {
    <div
      class="shield"
      style.left="{click.client_x}px"
      style.top="{click.client_y}px"
      on.mousedown={event.prevent_default()}
    />
  }
}
