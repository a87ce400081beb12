// A string's length can add or remove warnings anywhere on its sheet. This keeps the control that's
// being pressed at the same spot of the screen, so that the press ends on it, and so does the next.
import browser

// The control on the sheet that was last pressed, unless a key has been since.
var pressed: Element? = none

// This has to be drawn on any screen that calls `hold_pressed_control`.
pub view PressWatcher() {
  task watch_presses {
    _tidy = on_exit(() => pad_page(0.0, 0.0))
    window.on_pointerdown(
      event => @pressed =
        event.target?.as<Element>()?.closest("main :is(a, button, input, select)"),
      capture: true,
    )
    window.on_keydown(_ => @pressed = none, capture: true)
    await until false
  }
}

// Call this just before a change. The page is put right before the browser handles another event.
pub action hold_pressed_control() {
  skip if running

  control = @pressed else return
  was = middle_of(control)
  await next_draw()
  if not control.is_connected { return }

  // The page can't scroll past its ends, or by part of a pixel, so blank space makes up the rest.
  pad_page(0.0, 0.0)
  wanted = window.scroll_y + middle_of(control) - was
  top = max(wanted, 0.0).ceil()
  pad_page(top - wanted, top + F64(window.inner_height))
  window.scroll_to(top: top, behavior: :instant)
}

// A button shrinks a little while it's pressed, but its middle stays where it is.
fn middle_of(control: Element) -> F64 {
  box = control.get_bounding_client_rect()
  box.top + box.height / 2.0
}

// style.css uses these, on screen and not on paper.
fn pad_page(above: F64, least_height: F64) {
  document.body.style.set_property("--space-above", "{above}px")
  document.body.style.set_property("--least-height", "{least_height}px")
}
