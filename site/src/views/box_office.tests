import test_tabs { css, open_tab }
import ../driving { open_game, rows_of, set_out }
import ../rules/circus { Circus }
import ../rules/setups { bruno_unwell }

with test_tabs

test "before the first night, the box office says that it's empty" {
  tab = open_tab("/")
  tab.click("Box office")
  expect tab.texts(css(".totals dd")) == ["$0.00", "$0.00", "$0.00"]
  expect tab.texts(css(".training-totals dd")) == ["$0", "$0.00"]
  expect tab.is_visible("Nobody has had a lesson yet.")
    and tab.is_visible("No night has been played yet.")
}

test "the totals, the chart, the training and the ledger agree with the night's receipt" {
  var circus = Circus(bruno_unwell)
  circus.teach(:mabel, :strength)
  circus.teach(:pip, :aerial)
  tab = open_game(circus)
  set_out(tab)
  tab.click("Skip to the takings")
  tab.press("escape")
  tab.click("Box office")

  // 86 people pay $4, and get 28 cents back for the pies.
  expect tab.texts(css(".totals dd")) == ["$344.00", "$24.08", "$319.92"]
  expect tab.texts(css(".ledger tbody td"))
    == ["1", "Little Wading", "Bruno", "", "Custard Pies", "86", "$4.00", "$24.08", "$319.92"]
  expect rows_of(tab, ".training").map(row => row.join("|")) == [
    "Mabel, 1st star in strength|$150|$6.93|$121.26|3|−$21.81|Not paid off",
    "Pip, 1st star in aerial|$150|$0.00|$0.00|0|−$150.00|Not paid off",
  ]
  expect tab.count(css(".earned[style*='85.46%']")) == 1

  // $500 is 140 high.
  expect tab.texts(css("text.axis")) == ["$0", "$250", "$500"]
  expect tab.attribute(css("rect.kept"), "height") == some("89.5776")
  expect tab.attribute(css("rect.refunded"), "height") == some("6.7424")
  expect tab.count(css(".night circle.bruno")) == 1
}

test "a tour ends in the box office, where a good understudy has paid off" {
  var circus = Circus(bruno_unwell)
  circus.teach(:mabel, :strength)
  tab = open_game(circus)
  set_out(tab)
  for night in 1..=6 {
    if night == 2 { tab.click("Night off for Bruno") }
    tab.click("Skip to the takings")
    tab.click(if night < 6 { "On to the next town" } else { "See which training paid off" })
  }

  expect tab.is_visible("Winter quarters") and tab.count(css(".night")) == 6
  expect tab.texts(css(".repayment")) == ["Paid off on tour 1"]
}
