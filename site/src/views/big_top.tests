import json
import test_tabs { BrowserTab, css, open_tab }
import ../driving {
  canceled_titles, in_the_ring, note, open_game, open_save, sample_save, saved, set_out, ticket,
  titles,
}
import ../rules/circus { Circus }
import ../rules/good_game
import ../rules/setups { bruno_unwell }
import ../rules/troupe { Performer, Skill }

with test_tabs

test "the poster has twelve acts, whose shares make up the ticket" {
  tab = open_tab("/")
  expect titles(tab).size == 12 and canceled_titles(tab) == []
  expect tab.texts(css(".poster .share")).join(" ")
    == "$0.43 $0.20 $0.21 $0.28 $0.21 $0.24 $0.21 $0.33 $0.37 $0.33 $0.36 $0.83"
  expect ticket(tab) == ["$4.00", "$0.00"]
}

test "choosing an act puts its cast in the ring" {
  tab = open_tab("/")
  tab.click(css(".poster button", showing: "Tug of War"))
  expect in_the_ring(tab) == "Tug of War, with Bruno, Pip and Suki"
  expect tab.count(css(".tent .figure")) == 3 and tab.count(css(".tent .figure.bruno")) == 1
}

test "a rehearsal without Bruno cancels his acts, and says why" {
  tab = open_tab("/")
  expect tab.texts(css(".company .cover"))[..3]
    == ["Fully covered", "Vital to 4 acts", "Vital to 2 acts"]
  tab.click("Night off for Bruno")
  expect canceled_titles(tab) == ["The Iron Barbell", "Custard Pies", "Tug of War", "Hand to Hand"]
  expect ticket(tab) == ["$4.00", "$1.69"]
  expect in_the_ring(tab) == "The Iron Barbell is canceled"
  expect tab.is_visible("Nobody available has Strength ★. Each ticket gets $0.21 back.")
  tab.click("Call back Bruno")
  expect canceled_titles(tab) == []
}

test "a rehearsal without Mabel sends Suki up the rope" {
  tab = open_tab("/")
  tab.click("Night off for Mabel")
  expect in_the_ring(tab) == "The Rope Climb, with Suki"
  expect tab.texts(css("figcaption em")) == ["in for Mabel"]
  expect tab.count(css(".poster .recast")) == 1

  // Suki is now the only aerialist, and Odile has no understudy for her three balancing acts.
  expect tab.texts(css(".company .cover"))[3..]
    == ["Vital to 4 acts", "Vital to 1 act", "Vital to 3 acts"]
  expect tab.texts(css(".company .workload"))
    == ["Off", "4 roles", "4 roles", "4 roles", "4 roles", "4 roles"]
}

// Everybody who's drawn inside an element, once for each time that they are.
fn drawn_in(tab: BrowserTab, selector: Str) -> List<Performer> {
  Performer.all.flat_map(who => List.filled(tab.count(css("{selector} .figure.{who.name}")), who))
}

// The casting proofs stop at the Show, so this checks that the page draws that same cast.
test "the poster, the caption and the ring show the casts that then go in the ledger" {
  // Two people are unwell on the 23rd night, and the last has the grandest bill.
  night = each(7, 22, 29)
  before = good_game.after_nights(night)
  given = good_game.after_nights(night + 1).nights()[night].show
  tab = open_game(before)
  for slot, turn in given.turns {
    cast = turn.cast else []
    in_order = Performer.all.filter(who => cast.has(who))
    line = ".poster li:nth-child({slot + 1})"
    tab.click(css("{line} button"))
    expect drawn_in(tab, line) == in_order and drawn_in(tab, ".ring .tent") == in_order
    expect tab.texts(css("figcaption li b")) == cast.map(who => Text(who.label))
    if turn.cast is none { continue }
    expect tab.attribute(css("{line} .cast"), "aria-label") == some(names(cast))
    expect tab.texts(css("figcaption li small"))
      == roles_of(turn.act).flat_map(role => [role.title, requirement(role)])
  }

  tab.click("Skip to the takings")
  expect saved(tab).nights()[night].show == given
}

test "each performer is drawn in their own role" {
  tab = open_tab("/")
  tab.click(css(".poster button", showing: "Hand to Hand"))
  expect tab.texts(css("figcaption li :is(b, small)"))
    == ["Bruno", "Base", "Strength ★", "Odile", "Flyer", "Balance ★"]
  expect tab.attribute(css(".ring .tent .figure.bruno"), "transform")
    == some("translate(0 -46) rotate(0) scale(1 1)")
}

test "with everybody there, no act is marked as recast, however tired they are" {
  // Mabel and Bruno are equally strong, so strain decides between them. Nobody is unwell on this
  // seed's second night.
  var circus = Circus(2)
  circus.teach(:mabel, :strength)
  circus.teach(:mabel, :strength)
  circus.set_out()
  _ = circus.perform()
  expect circus.absent() == []
  tab = open_game(circus)
  expect tab.count(css(".poster .recast")) == 0
  tab.click("Night off for Bruno")
  expect tab.count(css(".poster .recast")) > 0
}

test "a cancellation's reason counts everybody who's off" {
  tab = open_tab("/")
  tab.click("Night off for Kofi")
  tab.click("Night off for Pip")
  tab.click(css(".poster button", showing: "Three-Ball Cascade"))
  expect in_the_ring(tab) == "Three-Ball Cascade is canceled"
  expect tab.texts(css("figcaption p"))
    == ["Nobody available has Juggling ★. Each ticket gets $0.20 back."]
}

test "the company tells the unwell from the resting, and says what each one's absence costs" {
  tab = open_game(Circus(bruno_unwell))
  set_out(tab)
  tab.click("Night off for Mabel")
  expect tab.texts(css(".company .workload"))[..2] == ["Off", "Unwell"]
  expect tab.texts(css(".company .cover"))[..2] == ["Fully covered", "Vital to 4 acts"]
}

test "whoever was stood down in one winter is back for the next" {
  tab = open_game(Circus(1))
  tab.click("Night off for Bruno")
  expect note(tab) == "Suppose we had to do without Bruno. I have to cancel 4 acts."
  set_out(tab)
  var circus = saved(tab)
  for _ in 0..6 { _ = circus.perform() }
  tab.store(:local, "circus", json.encode(circus))
  expect tab.is_visible("Winter quarters") and tab.count(css(".company .off")) == 0
}

test "the stage manager worries until the last act is covered" {
  var circus = Circus(1)
  for (who, skill) in [(Performer.mabel, Skill.strength), (:suki, :clowning), (:pip, :tumbling)] {
    circus.teach(who, skill)
  }

  // That leaves Odile's rabbit and Suki's hoop.
  tab = open_game(circus)
  expect note(tab).starts_with("If Odile needs a night off, we lose 1 act.")
  tab.click("Night off for Bruno")
  expect note(tab)
    == "Suppose we had to do without Bruno. I've recast 4 acts, and the whole show goes on."
}

test "on a tablet on its side, all four parts of The Ring of Steel are inside the ring" {
  tab = open_save(sample_save, has_touch: each(false, true))
  tab.resize(1024, 768)
  tab.click(css(".poster button", showing: "The Ring of Steel"))
  expect tab.texts(css("figcaption li")) == [
    "Bruno Driver Strength ★★★",
    "Odile Rim walker Balance ★★★",
    "Kofi in for Suki Spinner Tumbling ★★",
    "Mabel Flyer Aerial ★★",
  ]
  ring = tab.bounding_box(css(".ring"))
  for part in tab.bounding_boxes(css("figcaption li")) {
    expect part.x >= ring.x and part.x + part.width <= ring.x + ring.width
    expect part.y + part.height <= ring.y + ring.height
  }
}
