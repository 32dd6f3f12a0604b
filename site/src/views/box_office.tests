import test_tabs { BrowserTab, css, open_tab, role, wait }
import ../driving { open_game, rows_of, set_out }
import ../rules/circus { Circus }
import ../rules/setups { after_opening_night, all_fit, bruno_unwell, rest }

with test_tabs

fn training_rows(tab: BrowserTab) -> List<Text> {
  rows_of(tab, ".training").map(row => row.join("|"))
}

test "before the first night, the box office says that it's empty" {
  tab = open_tab("/")
  tab.click("Box office")
  expect tab.texts(css(".totals dd")) == ["$0.00", "$0.00", "$0.00"]
  expect tab.texts(css(".training-totals dd")) == ["$0", "$0.00"]
  expect tab.is_visible("Nobody has had a lesson yet.")
    and tab.is_visible("No night has been played yet.")
}

test "the totals, the chart, the training and the ledger agree with the night's receipt" {
  var circus = Circus(bruno_unwell)
  circus.teach(:mabel, :strength)
  circus.teach(:pip, :aerial)
  tab = open_game(circus)
  set_out(tab)
  tab.click("Skip to the takings")
  tab.press("escape")
  tab.click("Box office")

  // 86 people pay $4, and get 28 cents back for the pies.
  expect tab.texts(css(".totals dd")) == ["$344.00", "$24.08", "$319.92"]
  expect tab.texts(css(".ledger tbody td"))
    == ["1", "Little Wading", "Bruno", "", "Custard Pies", "86", "$4.00", "$24.08", "$319.92"]
  expect training_rows(tab) == [
    "Mabel, 1st star in strength|$150|$6.93|$121.26|3|−$21.81|Not paid off",
    "Pip, 1st star in aerial|$150|$0.00|$0.00|0|−$150.00|Not paid off",
  ]
  expect tab.count(css(".earned[style*='85.46%']")) == 1

  // $500 is 140 high.
  expect tab.texts(css("text.axis")) == ["$0", "$250", "$500"]
  expect tab.attribute(css("rect.kept"), "height") == some("89.5776")
  expect tab.attribute(css("rect.refunded"), "height") == some("6.7424")
  expect tab.count(css(".night circle.bruno")) == 1
}

test "a spare understudy adds to the lessons' cost, and takes nothing from the one who went on" {
  tab = open_game(after_opening_night([(:mabel, :strength), (:odile, :strength)]))
  tab.click("Box office")
  expect tab.texts(css(".training-totals div")) == ["Lessons cost $300", "Lessons earned $128.19"]
  expect training_rows(tab) == [
    "Mabel, 1st star in strength|$150|$6.93|$121.26|3|−$21.81|Not paid off",
    "Odile, 1st star in strength|$150|$0.00|$0.00|0|−$150.00|Not paid off",
  ]
}

test "a tour ends in the box office, where a good understudy has paid off" {
  var circus = Circus(bruno_unwell)
  circus.teach(:mabel, :strength)
  tab = open_game(circus)
  set_out(tab)
  for night in 1..=6 {
    if night == 2 { tab.click("Night off for Bruno") }
    tab.click("Skip to the takings")
    tab.click(if night < 6 { "On to the next town" } else { "See which training paid off" })
  }

  expect tab.is_visible("Winter quarters") and tab.count(css(".night")) == 6
  expect tab.texts(css(".repayment")) == ["Paid off on tour 1"]
}

test "over two tours, the ledger repeats each night's receipt" {
  tab = open_game(Circus(bruno_unwell))
  var receipts = List<Text>()
  for night in 0..7 {
    if night % 6 == 0 { set_out(tab) }
    tab.click("Skip to the takings")
    receipts.insert(0, tab.texts(css(".receipt .total dd"))[0])
    tab.press("escape")
    if night == 5 {
      // New lessons and a new price mustn't change the tour that's over.
      tab.click("Lessons")
      tab.click("Teach Mabel strength for $150")
      tab.click("The bill")
      tab.click(css(".pricing button"))
    }
  }

  tab.click("Box office")
  rows = rows_of(tab, ".ledger").map(row => (row[1], row[8]))
  expect rows.map(row => row.1) == receipts
  expect rows[..3].map(row => row.0) == ["Kipper Bay", "Fenchester", "Nether Mud"]
  expect tab.attribute(css(".night.tour-2"), "transform") == some("translate(298 150)")
}

fn tour_without_bruno(edit circus: Circus) {
  circus.set_out()
  for _ in 0..6 {
    rest(edit circus, [:bruno])
    _ = circus.perform()
  }
}

test "a star that's bought after a tour has its own row, and leaves the first star's alone" {
  // Mabel's first star earns $727.41, which is more than the $600 that both cost.
  var circus = Circus(bruno_unwell)
  circus.teach(:mabel, :strength)
  tour_without_bruno(edit circus)
  tab = open_game(circus)
  tab.click("Box office")
  [first] = training_rows(tab) else panic("there's one lesson")
  expect first.ends_with("|$577.41|Paid off on tour 1")
  tab.click("Lessons")
  tab.click("Teach Mabel strength for $450")
  tab.click("Box office")
  expect training_rows(tab)
    == [first, "Mabel, 2nd star in strength|$450|$0.00|$0.00|0|−$450.00|Not toured yet"]
  set_out(tab)
  tab.click("Box office")
  expect tab.texts(css(".repayment")) == ["Paid off on tour 1", "Not toured yet"]
  tab.click("Skip to the takings")
  tab.press("escape")
  expect tab.texts(css(".repayment")) == ["Paid off on tour 1", "Not paid off"]
}

test "a lesson has toured after one show, even if it wasn't called on" {
  var circus = Circus(all_fit)
  circus.teach(:mabel, :strength)
  circus.teach(:pip, :aerial)
  circus.set_out()
  expect circus.absent() == []
  tab = open_game(circus)
  tab.click("Box office")
  expect tab.texts(css(".repayment")) == ["Not toured yet", "Not toured yet"]
  tab.click("Skip to the takings")
  tab.press("escape")
  expect training_rows(tab) == [
    "Mabel, 1st star in strength|$150|$0.00|$0.00|0|−$150.00|Not paid off",
    "Pip, 1st star in aerial|$150|$0.00|$0.00|0|−$150.00|Not paid off",
  ]
}

test "what a lesson earned on each tour can be read with the keyboard" {
  var circus = Circus(bruno_unwell)
  circus.teach(:mabel, :strength)
  tour_without_bruno(edit circus)
  circus.set_out()
  tab = open_game(circus)
  tab.click("Box office")
  tab.focus(css(".training th:nth-child(6) button"))
  tab.press("tab")
  wait(1s)
  expect tab.texts(role(:tooltip)) == ["Tour 1: $727.41, Tour 2: $0.00"]
}
