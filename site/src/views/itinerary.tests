import test_tabs { css, role }
import ../driving { open_game }
import ../rules/circus { Circus }
import ../rules/good_game
import ../screens { Screen }

with test_tabs

test "on a phone, no two towns' names touch" {
  set_time_limit(120s)
  tab = open_game(good_game.after_nights(each(0, 6, 12, 18, 26)))
  for width in [320, 360] {
    tab.resize(width, 740)
    boxes = List.filled_by(6, i => tab.bounding_box(css(".itinerary li:nth-child({i + 1}) b")))
    for i in 1..6 {
      expect boxes[i].x - (boxes[i - 1].x + boxes[i - 1].width) >= 4.0
    }

    expect not tab.overflows_horizontally(css(".itinerary ol"))
  }
}

test "on the narrowest phone, the buttons and the tabs fit on every screen" {
  tab = open_game(Circus(1), has_touch: true)
  tab.resize(320, 568)
  driving.set_out(tab)
  for screen in Screen.all {
    tab.tap(screen.label)
    for label in ["Skip to the takings", "Raise the curtain"] {
      button = tab.bounding_box(label)
      expect button.x >= 16.0 and button.x + button.width <= 304.0
      expect not tab.overflows_horizontally(label)
    }

    // A space inside a tab's name is about four pixels.
    tabs = tab.bounding_boxes(role(:tab))
    for i in 1..tabs.size {
      expect tabs[i].x - (tabs[i - 1].x + tabs[i - 1].width) >= 10.0
    }

    expect not tab.overflows_horizontally(css("html, [role=tablist]"))
  }
}
