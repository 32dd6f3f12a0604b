import widgets/dialog
import widgets/toasts
import ./stage
import ./views/big_top { BigTop }
import ./views/itinerary { Itinerary }
import ./views/masthead { Masthead }
import ./views/receipt { NightReceipt }

view Page() {
  <div class="page light">
    <Masthead/>
    <main>
      <Itinerary/>
      <BigTop/>
    </main>
    if stage.receipt is some(receipt) {
      <NightReceipt receipt={receipt} on.close={stage.put_receipt_away()}/>
    }
    <dialog.ConfirmDialog/>
    <toasts.ToastList/>
  </div>
}
