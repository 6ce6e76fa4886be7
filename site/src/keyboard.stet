// Keeps the keyboard's place through a move, and keeps one key press from making two moves.
import browser

// The latest press was of Enter or Space, and not a click or a tap.
var is_in_use = false

// The key that's down has made a move or came too soon after one, so its repeats don't count.
var is_spent = false

// What last had the focus, outside any dialog.
var place: Element? = none

// These listen to the whole document, since a view's handlers don't hear a dialog's keys.
pub fn listen() {
  document.on_keydown(press => hear(press), capture: true)
  document.on_pointerdown(_ => @is_in_use = false, capture: true)
  document.on_focusin(_ => if focused()?.closest("dialog") is none { @place = focused() })
}

fn hear(press: KeyboardEvent) {
  if press.key is not ("Enter" | " ") { return }
  @is_in_use = true
  @is_spent = pause.running or (press.repeat and @is_spent)
  if @is_spent { press.prevent_default() }
}

fn focused() -> Element? { document.query_selector(":focus:not(:disabled)") }

// Call this with each move, before its result has been drawn.
pub fn follow_move() {
  @is_spent = true
  pause()
  if @is_in_use { keep_place() }
}

action pause() {
  restart if running

  await sleep(500ms)
}

// A move may disable or remove its own button, or the whole screen.
action keep_place() {
  restart if running

  nearby = if @place is some(pressed) { landings_near(pressed) } else { [] }
  await next_draw()
  if focused() is none {
    survivor = nearby.first_where(it => it.is_connected and not it.matches(":disabled"))
    landing = survivor else document.query_selector("main h2") else panic("a screen has a heading")
    if not landing.matches("button") { landing.set_attribute("tabindex", "-1") }
    landing.focus(prevent_scroll: true)
  }

  if document.query_selector("main :focus") is some(element) { bring_into_view(element) }
}

// The next carpet down the rack is best. After that come the pressed one's row and the headings
// above it, where a key does nothing.
fn landings_near(pressed: Element) -> List<Element> {
  below = document.query_selector_all(".rack button").filter(it => comes_before(pressed, it))
  above = document.query_selector_all(".rack li, main h2, main h3")
    .filter(it => comes_before(it, pressed))
  below + above.reversed()
}

fn comes_before(one: Element, other: Element) -> Bool {
  one.compare_document_position(other) & one.document_position_following != 0
}

// The top bar stays put while the page scrolls under it, and its height varies.
fn bring_into_view(element: Element) {
  element.scroll_into_view(block: :nearest, inline: :nearest)
  bar = document.query_selector(".top-bar") else panic("a screen has a top bar")
  hidden = bar.get_bounding_client_rect().bottom - element.get_bounding_client_rect().top
  if hidden > 0.0 { window.scroll_by(0.0, -hidden) }
}

// Selects all that's in the field, ready to be typed over. After a tap that would bring up a
// phone's keyboard, so it does nothing then.
pub fn return_to_field(id: Str) {
  if @is_in_use and document.get_element_by_id(id)?.as<HTMLInputElement>() is some(field) {
    field.focus(prevent_scroll: true)
    field.select()
  }
}
