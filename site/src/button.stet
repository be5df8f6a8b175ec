// A button that acts once for each press, whatever other fingers are doing. That takes two
// handlers: the button's own, and `ignore_tap` on the picture, which controls.stet attaches.
import browser

pub view Button(children: view(), on.press, ...button) {
  <button
    class="ghost small"
    on.click={on.press()}
    on.touchend={
      // A browser makes no click of a tap while another finger is down, so the tap acts here. That
      // takes the place of any click that it would have made.
      for _ in 0..taps_in(event.handle) {
        event.prevent_default()
        on.press()
      }
    }
    ...
  >
    children()
  </button>
}

// Call it when a finger lifts from the picture. That tap mustn't pass for a click, which would cut
// short a press of a button by the mouse or Space.
pub fn ignore_tap(lifting: BasicEvent) { lifting.prevent_default() }

// How many of the fingers that have just lifted both came down on this button and left from it.
fn taps_in(handle: EventHandle) -> Int {
  lifting = browser.event_of(handle)?.as<TouchEvent>() else return 0
  button = lifting.current_target?.as<Element>() else return 0
  touched = lifting.target?.as<Node>() else return 0

  // Each element that was touched gets its own event, and they all list every finger.
  lifting.changed_touches.count(
    finger => touched.is_same_node(finger.target.as<Node>())
      and button.contains(document.element_from_point(finger.client_x, finger.client_y))
  )
}
