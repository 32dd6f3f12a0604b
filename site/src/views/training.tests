import test_tabs { BrowserTab, css, open_tab, role, wait }
import ../driving { open_game, open_save, rows_of, sample_save, set_out }
import ../rules/circus { Circus }
import ../rules/good_game
import ../rules/payoff { payoffs }
import ../rules/setups { after_opening_night, all_fit, bruno_unwell, rest }

with test_tabs

fn training_rows(tab: BrowserTab) -> List<Text> {
  rows_of(tab, ".training").map(row => row.join("|"))
}

test "a spare understudy adds to the lessons' cost, and takes nothing from the one who went on" {
  tab = open_game(after_opening_night([(:mabel, :strength), (:odile, :strength)]))
  tab.click("Box office")
  expect tab.texts(css(".training-totals div")) == ["Lessons cost $300", "Lessons earned $128.19"]
  expect training_rows(tab) == [
    "Mabel, 1st star in strength|$150|$6.93|$121.26|3|−$21.81|Not paid off",
    "Odile, 1st star in strength|$150|$0.00|$0.00|0|−$150.00|Not paid off",
  ]
}

fn tour_without_bruno(edit circus: Circus) {
  circus.set_out()
  for _ in 0..6 {
    rest(edit circus, [:bruno])
    _ = circus.perform()
  }
}

test "a star that's bought after a tour has its own row, and leaves the first star's alone" {
  // Mabel's first star earns $727.41, which is more than the $600 that both cost.
  var circus = Circus(bruno_unwell)
  circus.teach(:mabel, :strength)
  tour_without_bruno(edit circus)
  tab = open_game(circus)
  tab.click("Box office")
  [first] = training_rows(tab) else panic("there's one lesson")
  expect first.ends_with("|$577.41|Paid off on tour 1")
  tab.click("Lessons")
  tab.click("Teach Mabel strength for $450")
  tab.click("Box office")
  expect training_rows(tab)
    == [first, "Mabel, 2nd star in strength|$450|$0.00|$0.00|0|−$450.00|Not toured yet"]
  set_out(tab)
  tab.click("Box office")
  expect tab.texts(css(".repayment")) == ["Paid off on tour 1", "Not toured yet"]
  tab.click("Skip to the takings")
  tab.press("escape")
  expect tab.texts(css(".repayment")) == ["Paid off on tour 1", "Not paid off"]
}

test "a lesson has toured after one show, even if it wasn't called on" {
  var circus = Circus(all_fit)
  circus.teach(:mabel, :strength)
  circus.teach(:pip, :aerial)
  circus.set_out()
  expect circus.absent() == []
  tab = open_game(circus)
  tab.click("Box office")
  expect tab.texts(css(".repayment")) == ["Not toured yet", "Not toured yet"]
  tab.click("Skip to the takings")
  tab.press("escape")
  expect training_rows(tab) == [
    "Mabel, 1st star in strength|$150|$0.00|$0.00|0|−$150.00|Not paid off",
    "Pip, 1st star in aerial|$150|$0.00|$0.00|0|−$150.00|Not paid off",
  ]
}

test "what a lesson earned on each tour can be read with the keyboard" {
  var circus = Circus(bruno_unwell)
  circus.teach(:mabel, :strength)
  tour_without_bruno(edit circus)
  circus.set_out()
  tab = open_game(circus)
  tab.click("Box office")
  tab.focus(css(".training th:nth-child(6) button"))
  tab.press("tab")
  wait(1s)
  expect tab.texts(role(:tooltip)) == ["Tour 1: $727.41, Tour 2: $0.00"]
}

test "on a phone, a row has its name, verdict and profit, and unfolds to show the rest" {
  tab = open_game(after_opening_night([(:mabel, :strength), (:mabel, :strength)]))
  tab.resize(each(360, 768), 740)
  tab.click("Box office")
  cells = css(".training tbody td")
  first = "Mabel, 1st star in strength Not paid off"
  second = "Mabel, 2nd star in strength Not paid off"
  expect tab.texts(cells) == [first, "−$23.04", second, "−$441.33"]
  tab.click(first)
  expect tab.texts(cells) == [
    first,
    "$150",
    "$2.88",
    "$124.08",
    "3",
    "−$23.04",
    "Not paid off Tour 1: $126.96",
    second,
    "−$441.33",
  ]
  tab.press("enter")
  expect tab.texts(cells) == [first, "−$23.04", second, "−$441.33"]

  // The rows stop folding just where they stop being cards.
  expect tab.is_visible("Sort by")
  tab.resize(769, 740)
  expect not tab.is_visible("Sort by") and tab.texts(cells).size == 14
}

test "every one of a great many lessons has a short row" {
  set_time_limit(120s)
  circus = good_game.with_most_lessons()
  expect payoffs(circus).size == 52
  tab = open_game(circus)
  tab.resize(each(360, 1280), 740)
  tab.click("Box office")
  expect Set.of(tab.texts(css(".lesson"))).size == 52
  expect tab.bounding_box(css(".training tbody")).height <= 52.0 * 48.0
  expect not tab.overflows_horizontally(css(".training td"))
}

const odile = ".training tbody tr:nth-child(1 of :has(.odile))"

fn shows_odiles_tours(tab: BrowserTab) -> Bool {
  tab.texts(css("{odile} li")) == [
    "Tour 1: $0.00", "Tour 2: $0.00", "Tour 3: $1,477.33", "Tour 4: $2,817.34", "Tour 5: $2,067.71",
  ]
}

test "on a phone, an unfolded row says what the lesson earned on each tour" {
  tab = open_save(sample_save, has_touch: true)
  tab.resize(390, 844)
  tab.tap("Box office")
  expect not shows_odiles_tours(tab)
  tab.tap(css(".folding", showing: "Odile, 3rd star in balance"))
  expect shows_odiles_tours(tab)
  tab.tap(css("{odile} .track"))
  expect shows_odiles_tours(tab)
}

test "on a tablet, a tap on a lesson's bar says what it earned on each tour" {
  tab = open_save(sample_save, has_touch: true)
  tab.resize(820, 1180)
  tab.tap("Box office")
  expect not shows_odiles_tours(tab)
  tab.tap(css("{odile} .track"))
  expect shows_odiles_tours(tab)
  tab.tap(css("{odile} .track"))
  expect not shows_odiles_tours(tab)
}

test "an unfolded lesson stays so when it's sorted to another place, and when the window narrows" {
  tab = open_save(sample_save)
  tab.resize(1280, 800)
  tab.click("Box office")
  name = "Odile, 3rd star in balance"
  unfolded = ".training tr:has([aria-expanded='true'])"
  expect tab.texts(css(".lesson")).find(name) == some(0)
  tab.click(css("{odile} .repayment"))
  tab.click(css(".training th button", text: "Fees"))
  expect tab.texts(css(".lesson")).find(name) == some(8)
  expect tab.texts(css("{unfolded} .lesson")) == [name]
  amounts = tab.texts(css(".training li"))
  expect amounts.size == 5 and amounts.has("Tour 4: $2,817.34")

  tab.resize(390, 800)
  expect tab.texts(css("{unfolded} .lesson")) == ["{name} Paid off on tour 3"]
  expect tab.texts(css(".training li")) == amounts
  expect tab.count(css(".ledger [aria-expanded='false']")) == 26
  expect tab.count(css(".ledger [aria-expanded='true']")) == 0
}

test "a lesson that hasn't toured lists no tour in winter, and an empty one after setting out" {
  tab = open_tab("/")
  tab.resize(390, 844)
  tab.click("Lessons")
  tab.click("Teach Mabel strength for $150")
  heading = "Mabel, 1st star in strength Not toured yet"
  figures: List<Text> = [heading, "$150", "$0.00", "$0.00", "0", "−$150.00"]
  tab.click("Box office")
  tab.click(heading)
  expect tab.texts(css(".training tbody td")) == figures + ["Not toured yet Nothing earned yet"]

  set_out(tab)
  tab.click("Box office")
  tab.click(heading)
  expect tab.texts(css(".training tbody td")) == figures + ["Not toured yet Tour 1: $0.00"]
}
