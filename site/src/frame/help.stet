import widgets/dialog
import widgets/shortcuts
import ../rules/market { chain_bonus, discount_price_per_meter, price_per_meter, spare_bolt_bonus }
import ../words { francs }
import ./keys

var is_open = false

pub fn open() { @is_open = true }

pub view Help() {
  if @is_open {
    <dialog.Dialog class="help" aria-labelledby="help-title" on.close={@is_open = false}>
      <h2 id="help-title" tabindex="-1" autofocus>"Your stall in Lomé"</h2>
      <Rules/>
      <div class="wide-only"><shortcuts.Sheet class="keys" commands={keys.commands}/></div>
      <button class="primary" on.click={@is_open = false}>"Back to the stall"</button>
    </dialog.Dialog>
  }
}

view Rules() {
  <ul>
    <li>
      <b>"Bowl. "</b>
      "Pick a bolt, press the floor to aim, and let go. Drag the seller to move her. "
      "A bolt rolls until it runs out or meets a basket. You needn't wait for it: aim and bowl "
      "again as soon as you're ready, and the earlier throw finishes at once, with all its sales."
    </li>
    <li>
      <b>"Mind what shows. "</b>
      "Later cloth covers earlier cloth, and each wall turns it over. "
      "Customers count only what's uncovered and face up. A paving stone is 1 m²."
    </li>
    <li>
      <b>"Sell. "</b>
      "A customer who sees enough of her print buys the lowest strip of it that she can see, "
      "at {francs(price_per_meter)} a meter. That uncovers what was beneath, but may leave too "
      "little for another who wants the same print."
    </li>
    <li>
      <b>"Read the plan. "</b>
      "As you aim, it lists every sale that the throw would make, and the total that your takings "
      "would rise by. Each strip that would go is outlined, with its sale's number. "
      "A ✓ means that she'll buy, at the stall or in line. Her figure is from before any sale, "
      "so she can have a ✓ even if it falls."
    </li>
    <li>
      <b>"Look through the pile. "</b>
      "Open it to list the strips on the floor, top first. "
      "Point at a row, touch it or Tab to it, and its strip is outlined."
    </li>
    <li>
      <b>"Make an offer. "</b>
      "Press Offer on a strip in the pile or a bolt at hand, and again to withdraw it. "
      "A buyer takes the offered strip of her print if she can see any of it, face up. "
      "If she'd have taken another, she gets a discount, and pays "
      "{francs(discount_price_per_meter)} a meter. "
      "Each print has one offer at most, which lasts until it's withdrawn or sold, "
      "and a bolt's passes to its strip. An offer makes no sale by itself, and can't change "
      "during a throw. Taking back a throw brings back its offers, and Nana Benz advises for "
      "yours as they stand."
    </li>
    <li>
      <b>"Earn more. "</b>
      "The second sale on one throw earns a chain bonus of {francs(chain_bonus)}, "
      "and the third twice that. Serve everybody, and each spare bolt earns "
      "{francs(spare_bolt_bonus)}. Reach the day's target too for three stars."
    </li>
  </ul>
}
