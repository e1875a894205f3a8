// Small marks that several screens use.

// Rising bars that show how far up a factor's levels a rating is. The level's name always goes
// beside them, so a screen reader skips them.
pub view Pips(filled: Int, total: Int) {
  <span class="pips" aria-hidden="true">
    for step in 1..=total {
      <i class.filled={step <= filled} style.height="{25 + 75 * step / total}%"></i>
    }
  </span>
}
