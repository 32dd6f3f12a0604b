import test_tabs { css }
import ../driving { open_game }
import ../rules/good_game

with test_tabs

test "on a phone, no two towns' names touch" {
  set_time_limit(120s)
  tab = open_game(good_game.after_nights(each(0, 6, 12, 18, 26)))
  for width in [320, 360] {
    tab.resize(width, 740)
    boxes = List.filled_by(6, i => tab.bounding_box(css(".itinerary li:nth-child({i + 1}) b")))
    for i in 1..6 {
      expect boxes[i].x - (boxes[i - 1].x + boxes[i - 1].width) >= 4.0
    }

    expect not tab.overflows_horizontally(css(".itinerary ol"))
  }
}
