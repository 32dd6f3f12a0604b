// Rows of a table that fold away their details, as the ledger's and the training's do on a phone.
import icons { Icon }

// Which rows of one table are unfolded. They go by their ids, so a row stays so when it moves.
pub helper folding() {
  var unfolded = Set<Text>()

  pub fn is_unfolded(id: Str) -> Bool { @unfolded.has(id) }

  pub fn toggle(id: Str) {
    if @unfolded.has(id) { @unfolded.swap_remove(id) } else { @unfolded.add(id) }
  }
}

// A row's heading on a phone. While the row is folded, its `detail` cells are hidden.
pub view FoldingButton(folds: folding, id: Str, children: view(), ...button) {
  <button
    class="folding narrow-only plain"
    aria-expanded={folds.is_unfolded(id)}
    on.click={folds.toggle(id)}
    ...
  >
    <Arrow is_unfolded={folds.is_unfolded(id)}/>
    children()
  </button>
}

pub view Arrow(is_unfolded: Bool) {
  <Icon name={if is_unfolded { icons.chevron_down } else { icons.chevron_right }}/>
}
