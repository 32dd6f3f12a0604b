import widgets/dialog
import widgets/tabs
import widgets/toasts
import widgets/tooltips
import ./game
import ./screens { Screen }
import ./stage
import ./views/big_top { BigTop }
import ./views/box_office { BoxOffice }
import ./views/catalog { Catalog }
import ./views/farewell { Farewell }
import ./views/itinerary { Itinerary }
import ./views/masthead { Masthead }
import ./views/receipt { NightReceipt }
import ./views/running_order { RunningOrder }
import ./views/school { School }

// Neither of these can be undone, so no handler may do one without asking.
claim before game.start_over(_) { dialog.confirm returned true }
claim before game.set_out(_) { dialog.confirm returned true }

// Nothing is saved without checking that it's the circus that the player has seen.
claim never uses Storage.set except [game.play]

view Page() {
  <div class="page light">
    <Masthead/>
    <main>
      if game.is_save_unreadable {
        <p class="alert warning" role="alert">
          "Your saved circus couldn't be read, so this is a new one."
        </p>
      }
      <Itinerary/>
      <tabs.Tabs
        id="screens"
        aria-label="Screens"
        items={Screen.all}
        selected={screens.current}
        on.select={screens.open(value)}
      >
        view label(screen) { {screen.label} }
      </tabs.Tabs>
      <tabs.Panel id="screens">
        match screens.current {
          :big_top if game.season is :retired => <Farewell/>
          :big_top => <BigTop/>
          :lessons => <School/>
          :new_acts => <Catalog/>
          :bill => <RunningOrder/>
          :box_office => <BoxOffice/>
        }
      </tabs.Panel>
    </main>
    if stage.receipt is some(receipt) {
      <NightReceipt
        receipt={receipt}
        on.close={
          stage.put_receipt_away()
          if receipt.is_last_night {
            screens.open(if game.is_winter { :box_office } else { :big_top })
          }
        }
      />
    }
    <dialog.ConfirmDialog/>
    <toasts.ToastList/>
    <tooltips.Tooltips/>
  </div>
}
