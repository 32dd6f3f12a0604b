import test_tabs { css, open_tab }
import ./driving { canceled_titles, in_the_ring, ticket, titles }

with test_tabs

test "the poster has twelve acts, whose shares make up the ticket" {
  tab = open_tab("/")
  expect titles(tab).size == 12 and canceled_titles(tab) == []
  expect tab.texts(css(".poster .share")).join(" ")
    == "$0.43 $0.20 $0.21 $0.28 $0.21 $0.24 $0.21 $0.33 $0.37 $0.33 $0.36 $0.83"
  expect ticket(tab) == ["$4.00", "$0.00"]
}

test "choosing an act puts its cast in the ring" {
  tab = open_tab("/")
  tab.click(css(".poster button", showing: "Tug of War"))
  expect in_the_ring(tab) == "Tug of War, with Bruno, Pip and Suki"
  expect tab.count(css(".tent .figure")) == 3 and tab.count(css(".tent .figure.bruno")) == 1
}

test "a rehearsal without Bruno cancels his acts, and says why" {
  tab = open_tab("/")
  expect tab.texts(css(".company .cover"))[..3]
    == ["Fully covered", "Vital to 4 acts", "Vital to 2 acts"]
  tab.click("Night off for Bruno")
  expect canceled_titles(tab) == ["The Iron Barbell", "Custard Pies", "Tug of War", "Hand to Hand"]
  expect ticket(tab) == ["$4.00", "$1.69"]
  expect in_the_ring(tab) == "The Iron Barbell is canceled"
  expect tab.is_visible("Nobody available has Strength ★. Each ticket gets $0.21 back.")
  tab.click("Call back Bruno")
  expect canceled_titles(tab) == []
}

test "a rehearsal without Mabel sends Suki up the rope" {
  tab = open_tab("/")
  tab.click("Night off for Mabel")
  expect in_the_ring(tab) == "The Rope Climb, with Suki"
  expect tab.texts(css("figcaption em")) == ["in for Mabel"]
  expect tab.count(css(".poster .recast")) == 1
  expect tab.texts(css(".company .workload"))
    == ["Off", "4 roles", "4 roles", "4 roles", "4 roles", "4 roles"]
}
