import widgets/dialog
import widgets/shortcuts
import ../rules/market { chain_bonus, price_per_meter, spare_bolt_bonus }
import ../words { francs }
import ./keys

var is_open = false

pub fn open() { @is_open = true }

pub view Help() {
  if @is_open {
    <dialog.Dialog class="help" aria-labelledby="help-title" on.close={@is_open = false}>
      <h2 id="help-title" tabindex="-1" autofocus>"Your stall in Lomé"</h2>
      <Rules/>
      <div class="wide-only"><shortcuts.Sheet class="keys" commands={keys.commands}/></div>
      <button class="primary" on.click={@is_open = false}>"Back to the stall"</button>
    </dialog.Dialog>
  }
}

view Rules() {
  <ul>
    <li>
      <b>"Bowl. "</b>
      "Pick a bolt, press the floor to aim, and let go. Drag the seller to move her. "
      "A bolt rolls until it runs out or meets a basket."
    </li>
    <li>
      <b>"Mind what shows. "</b>
      "Later cloth covers earlier cloth, and each wall turns it over. "
      "Customers count only what's uncovered and face up. A paving stone is 1 m²."
    </li>
    <li>
      <b>"Sell. "</b>
      "A customer who sees enough of her print buys the lowest strip of it that she can see, "
      "at {francs(price_per_meter)} a meter. That uncovers what was beneath, but may leave too "
      "little for another who wants the same print. A ✓ as you aim means that she'll buy."
    </li>
    <li>
      <b>"Earn more. "</b>
      "The second sale on one throw earns a chain bonus of {francs(chain_bonus)}, "
      "and the third twice that. Serve everybody, and each spare bolt earns "
      "{francs(spare_bolt_bonus)}. Reach the day's target too for three stars."
    </li>
  </ul>
}
