// A button that takes the drill a step on. That changes what's under the pointer and what has the
// focus, so the second click of a double click is ignored, and so is a key that's being held.
pub view StepButton(children: view(), on.press, ...button) {
  <button
    on.click={if event.click_count <= 1 { on.press() }}
    on.keydown={if event.repeat and event.key == "Enter" { event.prevent_default() }}
    ...
  >
    children()
  </button>
}
