// Giving up this circus for a new one.
import widgets/dialog
import ./game
import ./screens
import ./stage

pub action ask() {
  skip if running

  circus = copy game.circus
  if await dialog.confirm(
    "Start a new circus?",
    detail: "This circus and its accounts will be gone for good.",
    accept: "Start afresh",
    is_destructive: true,
  ) {
    stage.clear()
    game.start_over(circus)
    screens.open(:big_top)
  }
}
