// A row of small swatches, for the bolts or the customers that are still to come.
import ../frame/keys
import ../game

pub view Queue(label: Str, children: view()) {
  <div class="queue">
    <span class="muted" aria-hidden="true">{label}</span>
    <ol aria-label={label} on.keydown={keys.keep_arrows(event)}>children()</ol>
  </div>
}

pub view Waiting(print: Int, amount: Str, is_ticked: Bool = false) {
  <li>
    <svg viewBox="-40 -28 80 56" role="img" aria-label={game.prints[print].name()}>
      <rect x="-40" y="-28" width="80" height="56" fill="url(#face-{print})"/>
    </svg>
    {amount}
    if is_ticked { <b class="tick">" ✓"</b> }
  </li>
}
