import random
import test_tabs { BrowserTab, css, open_tab, wait }
import ../driving { cents, open_game, saved, ticket }
import ../rules/circus { Circus }
import ../rules/good_game

with test_tabs

test "a new price is shared among the acts, and is one step to undo" {
  tab = open_tab("/")
  tab.click("The bill")
  tab.type("Ticket price", "780")
  tab.press("tab")
  expect tab.texts(css(".entry .share"))[..3] == ["$0.84", "$0.40", "$0.40"]
  expect tab.texts(css(".pricing dd")) == ["$5.52", "320", "$2,496.00"]
  tab.click("Undo")
  expect tab.texts(css("output")) == ["$4.00"] and tab.is_disabled("Undo")
  tab.click("Charge $5.50")

  // The fair price is at the top of the curve, and halfway from nothing to $11.
  expect tab.attribute(css(".pricing circle"), "cx") == some("144")
  expect Int(tab.attribute(css(".pricing circle"), "cy")?.to_int() else 99) <= 11
  tab.click("Big top")
  expect ticket(tab)[0] == "$5.50"
}

test "in a later winter, the forecast goes by that region, the fame and the full company" {
  var circus = good_game.after_nights(11)
  _ = circus.perform()
  tab = open_game(circus)
  tab.click("Night off for Bruno")
  tab.click("The bill")
  expect tab.texts(css(".entry:has(.favorite) > b"))
    == ["Cartwheel Parade", "Hoop Diving", "The Catapult"]

  // The poster has 678, the taste for tumbling adds 175, and 21 roles have two-star performers.
  // At $8 and 23 points of fame, the six towns buy 149, 89, 224, 74, 149 and 314 tickets.
  expect tab.texts(css(".pricing dd")) == ["$10.21", "999", "$7,992.00"]
}

const slider = "Ticket price"
const thumb_width = 16.0

fn open_on_a_phone() -> BrowserTab {
  tab = open_game(Circus(1), has_touch: true)
  tab.resize(390, 844)
  tab.tap("The bill")
  tab
}

// How far along the slider a price is. A new game's runs from $1 to $11.
fn x_of(tab: BrowserTab, cents: Int) -> F64 {
  travel = tab.bounding_box(slider).width - thumb_width
  thumb_width / 2.0 + travel * F64(cents - 1_00) / 10_00.0
}

fn middle(tab: BrowserTab) -> F64 { tab.bounding_box(slider).height / 2.0 }

// Puts a finger on the first price, and slides it through the others without lifting it.
fn slide(tab: BrowserTab, prices: [Int]) {
  tab.finger_down(slider, x_of(tab, prices[0]), middle(tab))
  for cents in prices[1..] { tab.finger_move(slider, x_of(tab, cents), middle(tab)) }
}

fn drag(tab: BrowserTab, prices: [Int]) {
  slide(tab, prices)
  tab.finger_up()
}

// This leaves room on the screen to swipe either way from the slider.
fn scroll_to_the_end(tab: BrowserTab) {
  tab.scroll_by(css(".pricing"), 0.0, 2000.0)
  wait(1s)
}

// The price, where the slider is, the tickets and the sales.
fn panel(tab: BrowserTab) -> List<Text> {
  tab.texts(css("output")) + [tab.value(slider)] + tab.texts(css(".pricing dd"))[1..]
}

test "after a finger has dragged the price away and back, the panel follows a button" {
  tab = open_on_a_phone()
  drag(tab, [4_00, 7_00, 4_00])
  tab.tap("Charge $5.50")
  expect panel(tab) == ["$5.50", "550", "550", "$3,025.00"] and tab.is_disabled("Charge $5.50")
  tab.tap("Undo")
  expect panel(tab) == ["$4.00", "400", "698", "$2,792.00"] and tab.is_disabled("Undo")
}

test "after a finger has dragged the price away and back, the panel follows Undo" {
  tab = open_on_a_phone()
  drag(tab, [4_00, 7_00])
  expect panel(tab) == ["$7.00", "700", "399", "$2,793.00"]
  drag(tab, [7_00, 5_00, 7_00])
  tab.tap("Undo")
  expect panel(tab) == ["$4.00", "400", "698", "$2,792.00"]
  tab.tap("Set out on tour")
  expect tab.has_text(css("dialog"), "A ticket will cost $4.00,")
}

test "a finger that scrolls the page from the slider leaves the price alone" {
  tab = open_on_a_phone()
  scroll_to_the_end(tab)
  slide(tab, [10_20])
  before = tab.bounding_box(slider).y
  tab.finger_move(slider, x_of(tab, 10_20), middle(tab) + 200.0)
  tab.finger_up()
  expect tab.bounding_box(slider).y > before + 100.0
  expect panel(tab) == ["$4.00", "400", "698", "$2,792.00"] and tab.is_disabled("Undo")
  shares = tab.texts(css(".entry .share")).map(cents)
  expect shares.size == 12 and shares.sum() == 4_00
}

// There are only a few prices, so that a drag often ends on the one that's set.
table Stop | cents: Int {
  low      | 2_00
  first    | 4_00
  high     | 7_00
}

// Everything that a player can do to the price. A swipe goes 100 pixels up or down, and `drift`
// pixels to the side.
type Gesture =
  | tap(Stop)
  | finger_drag(from: Stop, to: Stop)
  | mouse_drag(from: Stop, to: Stop)
  | interrupted_drag(to: Stop)
  | swipe(from: Stop, is_down: Bool, drift: Int)
  | touch_while_scrolling(Stop)
  | left_arrow
  | charge
  | undo

// Each gesture with each of its choices, and plenty of Undo.
fn all_gestures() -> List<Gesture> {
  var all = List<Gesture>()
  for stop in Stop.all {
    all.extend([:tap(stop), :interrupted_drag(stop), :touch_while_scrolling(stop)])
    all.extend([:left_arrow, :charge, :undo, :undo, :undo])
    for to in Stop.all { all.extend([:finger_drag(stop, to), :mouse_drag(stop, to)]) }
    for drift in [-60, 0, 60] {
      all.extend([:swipe(stop, true, drift), :swipe(stop, false, drift)])
    }
  }

  all
}

// Makes a gesture, and returns the price that the player chose by it. Each drag goes by way of $10.
fn make(tab: BrowserTab, gesture: Gesture, price: Int) -> Int {
  match gesture {
    :tap(stop) => {
      drag(tab, [stop.cents])
      stop.cents
    }
    :finger_drag(from, to) => {
      drag(tab, [from.cents, 10_00, to.cents])
      to.cents
    }
    :mouse_drag(from, to) => {
      tab.point_at(slider, x_of(tab, from.cents), middle(tab))
      tab.pointer_down()
      for cents in [10_00, to.cents] { tab.point_at(slider, x_of(tab, cents), middle(tab)) }
      tab.pointer_up()
      to.cents
    }
    :interrupted_drag(to) => {
      slide(tab, [10_00, to.cents])
      tab.cancel_touch()
      price
    }
    :swipe(from, is_down, drift) => {
      scroll_to_the_end(tab)
      slide(tab, [from.cents])
      y = middle(tab) + (if is_down { 100.0 } else { -100.0 })
      tab.finger_move(slider, x_of(tab, from.cents) + F64(drift), y)
      tab.finger_up()
      price
    }
    :touch_while_scrolling(stop) => {
      scroll_to_the_end(tab)
      tab.finger_down(css(".pricing h2"), 10.0, 10.0, finger: 2)
      tab.finger_move(css(".pricing h2"), 10.0, 70.0, finger: 2)
      drag(tab, [stop.cents])
      tab.finger_up(2)
      price
    }
    :left_arrow => {
      tab.press_in(slider, "left")
      price - 10
    }
    :charge => {
      if price != 5_50 { tab.tap("Charge $5.50") }
      5_50
    }
    :undo => {
      if tab.is_enabled("Undo") { tab.tap("Undo") }
      price
    }
  }
}

test "the price that's shown is the one that was chosen and will be charged" {
  set_time_limit(5m)
  var gestures = all_gestures(), rng = random.new(each(1, 2, 3))
  rng.shuffle(edit gestures)
  tab = open_on_a_phone()
  var price = 4_00, earlier = List<Int>()
  for gesture in gestures {
    chosen = make(tab, gesture, price)
    if gesture == :undo {
      price = earlier.pop() else price
    } else if chosen != price {
      earlier.push(price)
      price = chosen
    }

    circus = saved(tab)
    expected = forecast(circus.bill.price, 5_52, circus.region(), circus.fame)
    expect circus.bill.price == price and tab.is_disabled("Undo") == earlier.is_empty()
    expect panel(tab)
      == [money(price), "{price}", expected.tickets.with_commas(), money(expected.sales)]
  }
}
