// A player is told when a new season has taken the place of a refused save, and nobody else is.
import json
import test_tabs { BrowserTab, css, open_blank_tab, open_tab, wait }
import ../fixture {
  dearest_on_rack, open_shop, open_with_save, start_over, start_over_presses, unroll,
}
import ../rules/seasons { known_season }
import ./mishaps { save_unheard }

with test_tabs

const notice = "Your saved season couldn't be read, so this is a new one. The old one has been kept in this browser."

fn shows_notice(tab: BrowserTab) -> Bool {
  wait(200ms)
  tab.screen().contains(notice)
}

fn one_dinar_too_rich() -> Text {
  json.encode(known_season(week: 4)).replace(`"cash":700`, `"cash":701`)
}

test "a refused save is told of at each reload, until the first move sets it aside" {
  tab = open_with_save(one_dinar_too_rich())
  expect shows_notice(tab) and tab.is_visible("Week 1 of 10 · Visitor 1 of 3")
  visitor = tab.texts(css(".speaker"))
  wait(1h)
  tab.click(each("Got it", "Dismiss"))
  expect not shows_notice(tab) and tab.stored(:local, "season") == one_dinar_too_rich()

  tab.reload()
  expect shows_notice(tab) and tab.texts(css(".speaker")) == visitor
  first_carpet = tab.texts(css(".rack .name"))[0]
  tab.click("Unroll {first_carpet}")
  expect not shows_notice(tab)

  tab.reload()
  expect not shows_notice(tab) and tab.texts(css(".heard b")) == [first_carpet]
  expect tab.stored(:local, "season.unread") == one_dinar_too_rich()
}

test "there's no notice on a first visit, or beside text that was set aside earlier" {
  open_blank_tab().store(:local, "season.unread", each(none, some("junk")))
  tab = open_with_save(each(none, some(json.encode(known_season()))))
  expect not shows_notice(tab)
}

type Save = missing | whole | empty | cut_short | too_rich

table Save.text(self) -> Text? {
  :missing   => none
  :whole     => json.encode(known_season())
  :empty     => ""
  :cut_short => "{json.encode(known_season()).first_bytes(500)}"
  :too_rich  => one_dinar_too_rich()
}

fn Save.is_refused(self) -> Bool { self is not (:missing | :whole) }

type Tab = left | right
type Step = store(Save) | reload(Tab) | dismiss(Tab) | unroll(Tab) | start_over(Tab)

// Every visitor has at least five cups of tea.
type Steps = List<Step> where it.size <= 5

test "a tab has the notice from opening on a refused save, until it's dismissed or one can be read" (
  first: Save,
  steps: Steps,
) {
  set_time_limit(120s)
  tabs = [open_with_save(first.text()), open_tab("/")]
  var save = first, is_told = [first.is_refused(); 2]
  expect tabs.map(tab => shows_notice(tab)) == is_told
  for step in steps {
    match step {
      :store(other) => {
        tabs[0].store(:local, "season", other.text())
        save = other
      }
      :reload(tab) => {
        tabs[Int(tab)].reload()
        is_told[Int(tab)] = save.is_refused()
      }
      :dismiss(tab) => {
        if is_told[Int(tab)] { tabs[Int(tab)].click("Dismiss") }
        is_told[Int(tab)] = false
      }
      :unroll(tab) => {
        name = tabs[Int(tab)].texts(css(".rack button:enabled .name"))[0]
        tabs[Int(tab)].click("Unroll {name}")
        save = :whole
      }
      :start_over(tab) => {
        start_over(tabs[Int(tab)])
        save = :whole
      }
    }

    if not save.is_refused() { is_told = [false, false] }
    expect tabs.map(tab => shows_notice(tab)) == is_told
  }
}

test "the notice is in view and announced, and is in the way of no move" {
  set_time_limit(120s)
  (width, height) = each((390, 844), (320, 568), (844, 390), (1280, 800))
  tab = open_with_save("not a season")
  tab.resize(width, height)
  tab.reload()
  expect shows_notice(tab) and tab.has_text(css(`[aria-live="polite"]`), notice)
  box = tab.bounding_box(css(".toast"))
  expect box.x >= 0.0 and box.x + box.width <= F64(width)
  expect box.y >= 0.0 and box.y + box.height <= F64(height)

  // In Chromium, a click fails if its button is covered.
  if width == 390 { expect not box.overlaps(tab.bounding_box(css(".rack"))) }
  presses: List<Text> = each([dearest_on_rack], start_over_presses)
  for target in presses {
    expect shows_notice(tab)
    tab.click(target)
  }

  expect not shows_notice(tab) and tab.stored(:local, "season.unread") == "not a season"
}

test "the notice goes at the first move, even if storage is too full to save it" {
  tab = open_with_save("not a season")
  expect shows_notice(tab)
  tab.set_storage_full(true)
  tab.click(dearest_on_rack)
  expect not shows_notice(tab) and tab.stored(:local, "season") == "not a season"
}

test "a tab that missed the damage to its save keeps its season, and has no notice" {
  tab = open_shop()
  tab.store(:local, "season", "junk", is_heard: false)
  if each(false, true) {
    tab.hide()
    tab.show()
  }

  unroll(tab, ["Nice"])
  expect not shows_notice(tab) and tab.texts(css(".heard b")) == ["Nice"]
}

test "a tab with the notice drops it on catching up with a season that it missed" {
  tab = open_with_save("junk")
  expect shows_notice(tab)
  save_unheard(tab, known_season())
  tab.click(dearest_on_rack)
  expect not shows_notice(tab) and tab.texts(css(".cash")) == ["700 dinars"]
}
