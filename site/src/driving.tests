// Helpers that drive the page and read it back, for the page tests.
import json
import test_tabs { BrowserTab, css, open_blank_tab }
import ./rules/circus { Circus }
import ./rules/troupe { Performer }

// A real save, at night 27, from the first version of the game.
pub const sample_save: Str = embed "golden/night_27.json"

pub fn open_save(text: Str, has_touch: Bool = false) -> BrowserTab {
  tab = open_blank_tab()
  if has_touch { tab.add_touch_screen() }
  tab.store(:local, "circus", text)
  tab.visit("/")
  tab
}

// Opens the page on a saved game, so that a test knows who will be unwell.
pub fn open_game(circus: Circus, has_touch: Bool = false) -> BrowserTab {
  open_save(json.encode(circus), has_touch)
}

pub fn saved(tab: BrowserTab) -> Circus {
  json.try_decode<Circus>(tab.stored(:local, "circus") else "") else panic("no game is saved")
}

pub fn set_out(tab: BrowserTab) {
  tab.click("Set out on tour")
  tab.click("Print the posters")
}

// A test can't aim at a disabled button, so this aims at its place in the box that holds it.
pub fn tap_disabled_button(tab: BrowserTab, selector: Str) {
  (box, button) = (tab.bounding_box(css(selector)), tab.bounding_box(css("{selector} button")))
  (x, y) = (button.x + button.width / 2.0, button.y + button.height / 2.0)
  tab.finger_down(css(selector), x - box.x, y - box.y)
  tab.finger_up()
}

// Cash, fame and takings.
pub fn standing(tab: BrowserTab) -> List<Text> {
  tab.texts(css(".masthead :is(.cash, .fame, .takings)"))
}

pub fn note(tab: BrowserTab) -> Text { tab.texts(css(".note")).join("") }

pub fn titles(tab: BrowserTab) -> List<Text> { tab.texts(css(".poster .title")) }
pub fn canceled_titles(tab: BrowserTab) -> List<Text> { tab.texts(css(".poster .canceled .title")) }

pub fn recast_titles(tab: BrowserTab) -> List<Text> {
  tab.texts(css(".poster li:has(.recast) .title"))
}

// The acts that the poster shows somebody in.
pub fn titles_with(tab: BrowserTab, who: Performer) -> List<Text> {
  tab.texts(css(".poster li:has(.figure.{who.name}) .title"))
}

// The people whose cards say that they're on light duty.
pub fn on_light_duty(tab: BrowserTab) -> List<Text> {
  tab.texts(css(".company li:has(.duty) header b"))
}

// The price of a ticket, and the refund on it.
pub fn ticket(tab: BrowserTab) -> List<Text> { tab.texts(css(".poster dd")) }

pub fn in_the_ring(tab: BrowserTab) -> Text {
  tab.attribute(css(".ring .tent"), "aria-label") else ""
}

// Tonight's takings, and tomorrow's if the tour goes on.
pub fn figures(tab: BrowserTab) -> List<Text> { tab.texts(css(".figures dd")) }

// What a button says that it would do to those figures.
pub fn offer(tab: BrowserTab, button: Str) -> List<Text> {
  tab.texts(css("button[aria-label='{button}'] .offer small"))
}

// The cells in each row of a table, on a screen that's wide enough to show all its columns.
pub fn rows_of(tab: BrowserTab, table_selector: Str) -> List<List<Text>> {
  columns = tab.count(css("{table_selector} thead th"))
  tab.texts(css("{table_selector} tbody td")).chunks(columns).map(row => row.map(cell => cell))
}

// Reads an amount such as "−$1,250.05", "+$12.00" or "$406".
pub fn cents(text: Str) -> Int {
  (sign, amount) = text.cut('$')
  (dollars, fraction) = (amount else panic("{text} isn't an amount")).replace(",", "").cut('.')
  size = "{dollars}{fraction else "00"}".to_int() else panic("{text} isn't an amount")
  if sign == "−" { -size } else { size }
}
