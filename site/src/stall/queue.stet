// A row of small swatches, for the bolts or the customers that are still to come.
import icons { Icon }
import ../frame/keys
import ../game
import ../prints/swatch { Swatch }

pub view Queue(label: Str, count: Int, children: view()) {
  var scrolled = 0.0

  <div class="queue" style.--count={count} style.--scrolled="{@scrolled}px">
    <span class="muted" aria-hidden="true">{label}</span>
    <ol aria-label={label} on.keydown={keys.keep_arrows(event)} on.scroll={@scrolled = event.left}>
      children()
    </ol>
    <b class="more" aria-hidden="true"><Icon name={icons.ellipsis}/></b>
  </div>
}

pub view Waiting(print: Int, amount: Str, is_ticked: Bool = false) {
  <li>
    <Swatch class="swatch" print={print} role="img" aria-label={game.prints[print].name()}/>
    {amount}
    if is_ticked { <b class="tick">" ✓"</b> }
  </li>
}
