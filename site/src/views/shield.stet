// A click that closes a dialog may be the first of two. So for a moment, an unseen patch covers the
// page at that point, and takes the second.
var click: PointerEvent? = none

// A key makes a click too, but with no count.
pub fn raise(event: PointerEvent) {
  if event.click_count > 0 { @click = event }
}

// The time runs from the click itself, since a visit can be slow to open. The last wait lets in a
// second click that was held up meanwhile.
task lower {
  restart on @click

  end = (@click?.time_stamp else return) + 500.0
  while await Window.next_frame() < end {}
  await sleep(100ms)
  @click = none
}

pub view Shield() {
  if @click is some(click) {
    <div
      class="shield"
      style.left="{click.client_x}px"
      style.top="{click.client_y}px"
      on.mousedown={event.prevent_default()}
    />
  }
}
