// The seller's stock, and the controls for throwing it.
import ../aiming
import ../frame/keys
import ../game
import ../playback
import ../prints/swatch { Swatch }
import ../rules/aim { leftmost, rightmost, widest_angle }
import ../rules/strip { Bolt }
import ../words { meters }
import ./offer { OfferButton }
import ./queue { Queue, Waiting }

pub view Bolts() {
  at_hand = playback.market_now.at_hand()

  <section aria-labelledby="bolts-title">
    <h2 id="bolts-title">"Your bolts"</h2>
    <div class="at-hand">
      for slot, bolt in at_hand key slot {
        <div class="slot">
          <BoltButton slot={slot} bolt={bolt}/>
          <OfferButton
            lot={:bolt(slot)}
            name="{meters(bolt.length)} bolt of {game.prints[bolt.print].name()}"
          />
        </div>
      }
      if at_hand.is_empty() { <p class="muted">"You've thrown them all."</p> }
    </div>
    <Queue label="Next up" count={playback.market_now.bolts.size - at_hand.size}>
      for i, bolt in playback.market_now.bolts[at_hand.size..] key i {
        <Waiting print={bolt.print} amount={meters(bolt.length)}/>
      }
    </Queue>
    <Controls/>
  </section>
}

view BoltButton(slot: Int, bolt: Bolt) {
  <button
    class="bolt plain"
    aria-label="{game.prints[bolt.print].name()}, {meters(bolt.length)}"
    aria-pressed={slot == aiming.slot}
    on.click={aiming.pick_up(slot)}
  >
    <Swatch
      class="swatch"
      print={bolt.print}
      cut={:wide}
      preserveAspectRatio="xMidYMid slice"
      aria-hidden="true"
    />
    {meters(bolt.length)}
  </button>
}

view Controls() {
  <div class="controls">
    <label>
      "Walk"
      <input
        type="range"
        min={leftmost}
        max={rightmost}
        value={aiming.aim.stand}
        on.input={aiming.walk_to(value)}
        on.keydown={keys.keep_arrows(event)}
      />
    </label>
    <label>
      "Aim"
      <input
        type="range"
        min={-widest_angle}
        max={widest_angle}
        step="0.5"
        value={aiming.aim.angle}
        on.input={aiming.turn_to(value)}
        on.keydown={keys.keep_arrows(event)}
      />
    </label>

    // A button that's really disabled would lose the keyboard's focus on every throw.
    <button class="primary" aria-disabled={not game.can_bowl} on.click={game.bowl()}>"Bowl"</button>
  </div>
}
