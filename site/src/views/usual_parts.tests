// People keep their usual parts, in the ring, its caption and the poster.
import test_tabs { BrowserTab, css, open_tab }
import ../driving {
  figures, in_the_ring, open_game, open_save, rows_of, sample_save, saved, set_out, standing,
}
import ../rules/circus { Circus }
import ../rules/setups { all_fit }
import ../rules/troupe { Performer }
import ../words { listed }

with test_tabs

// Puts an act in the ring, checks that the ring and the poster agree with its caption, and returns
// the caption's words for each part.
fn parts_in(tab: BrowserTab, title: Str) -> List<Text> {
  tab.click(css(".poster button", showing: title))
  people = tab.texts(css("figcaption li b"))
  expect in_the_ring(tab) == "{title}, with {listed(people)}"
  expect tab.attribute(css(".poster [aria-current='true'] .cast"), "aria-label")
    == some(listed(people))
  List.filled_by(people.size, i => {
    tab.texts(css("figcaption li:nth-child({i + 1}) :is(b, em, small:first-of-type)")).join(", ")
  })
}

fn is_drawn_throwing(tab: BrowserTab, who: Performer) -> Bool {
  tab.count(css(".ring .tent .figure.{who.name}[transform^='translate(-100 ']")) == 1
}

// Each lesson's name, bigger crowds, refunds saved and acts saved, once tonight's show is over.
fn lessons_after_the_show(tab: BrowserTab) -> List<List<Text>> {
  tab.click("Skip to the takings")
  tab.press("escape")
  tab.click("Box office")
  rows_of(tab, ".training").map(row => [row[0], row[2], row[3], row[4]])
}

test "when Suki is unwell, Pip still throws the pies" {
  tab = open_save(sample_save)
  expect parts_in(tab, "Custard Pies") == ["Pip, Thrower", "Bruno, in for Suki, Target"]
  expect is_drawn_throwing(tab, :pip)
  expect figures(tab) == ["$5,074.89", "$2,422"] and standing(tab)[2] == "$33,556.35"
}

test "Mabel tops the pyramid for her second star, and Bruno stays where he is" {
  tab = open_save(sample_save)
  tab.click("Light duty for Bruno")
  tab.click("Light duty for Odile")
  expect parts_in(tab, "Human Pyramid")
    == ["Pip, in for Mabel, Left base", "Bruno, Right base", "Mabel, in for Odile, Top"]
  expect figures(tab) == ["$4,965.36", "$3,006"]
}

fn with_odile_clowning() -> Circus {
  var circus = Circus(all_fit)
  circus.teach(:odile, :clowning)
  circus
}

test "in rehearsal, the understudy takes Bruno's part until he's called back" {
  tab = open_game(with_odile_clowning())
  tab.click("Night off for Bruno")
  expect parts_in(tab, "Custard Pies") == ["Odile, in for Bruno, Thrower", "Pip, Target"]
  expect is_drawn_throwing(tab, :odile)
  tab.click("Call back Bruno")
  expect parts_in(tab, "Custard Pies") == ["Bruno, Thrower", "Pip, Target"]
  expect is_drawn_throwing(tab, :bruno)
}

test "the understudy takes Bruno's part when he's on light duty, after a reload too" {
  tab = open_game(with_odile_clowning())
  set_out(tab)
  tab.click("Light duty for Bruno")
  expect parts_in(tab, "Custard Pies") == ["Odile, in for Bruno, Thrower", "Pip, Target"]
  tab.reload()
  expect parts_in(tab, "Custard Pies") == ["Odile, in for Bruno, Thrower", "Pip, Target"]
  expect figures(tab) == ["$356.00", "$421"]
  expect lessons_after_the_show(tab) == [["Odile, 1st star in clowning", "$3.72", "$24.92", "1"]]
  expect [Performer.odile, :pip, :bruno].map(who => saved(tab).strains[Int(who)]) == [14, 12, 10]
}

test "lessons are judged by the parts that were given" {
  var circus = Circus(all_fit)
  circus.teach(:bruno, :juggling)
  circus.teach(:bruno, :clowning)
  tab = open_game(circus)
  set_out(tab)
  expect parts_in(tab, "The Hat Thief") == ["Kofi, Hat juggler", "Bruno, Thief"]
  tab.click("Night off for Kofi")
  expect parts_in(tab, "The Hat Thief") == ["Pip, in for Kofi, Hat juggler", "Bruno, Thief"]
  expect figures(tab) == ["$307.02", "$397"]
  expect lessons_after_the_show(tab) == [
    ["Bruno, 1st star in juggling", "$0.00", "$0.00", "0"],
    ["Bruno, 2nd star in clowning", "$3.57", "$0.00", "0"],
  ]
}

test "with no lessons, Bruno is in for Pip and nobody else moves" {
  tab = open_tab("/")
  tab.click("Night off for Pip")
  expect parts_in(tab, "The Hat Thief") == ["Kofi, Hat juggler", "Bruno, in for Pip, Thief"]
  expect parts_in(tab, "Hoop Diving") == ["Suki, Diver", "Bruno, in for Pip, Hoop holder"]
}

test "Pip leaves his part when nobody else who's there can juggle the hats" {
  tab = open_tab("/")
  tab.click("Night off for Kofi")
  expect parts_in(tab, "The Hat Thief")
    == ["Pip, in for Kofi, Hat juggler", "Bruno, in for Pip, Thief"]
}
