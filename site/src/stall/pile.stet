// The list of the strips on the floor, which the player can open.
import icons { Icon }
import ../game
import ../playback
import ../prints/swatch { Swatch }
import ../rules/pile { Layer }
import ../spotlight
import ../words { meters, square_meters }
import ./offer { OfferButton }

pub view PileList() {
  var is_open = false

  action toggle() {
    restart if running

    @is_open = not @is_open
    spotlight.clear()
    await next_draw()
    Window.scroll_into_view("pile")
  }

  <section id="pile" class="pile" aria-label="The pile">
    <button class="opener" aria-label="The pile" aria-expanded={@is_open} on.click={toggle()}>
      <Icon name={icons.layers}/>
      "The pile "
      <small>{playback.market_now.pile.layers.size.with_noun("strip", "strips")}</small>
      <Icon name={if @is_open { icons.chevron_up } else { icons.chevron_down }}/>
    </button>
    if @is_open { <Rows/> }
  </section>
}

view Rows() {
  live layers = playback.market_now.pile.layers
  live areas = playback.market_now.pile.layer_areas()

  if @layers.is_empty() {
    <p class="muted">"There's no cloth on the floor."</p>
  } else {
    // Somebody who presses Up here means to go up the list, and not to bowl.
    <ol aria-label="Strips, top first" tabindex="-1" on.keydown.up={event.stop_propagation()}>
      for level, layer in reverse @layers { <Row layer={layer} area={@areas[level]}/> }
    </ol>
  }
}

view Row(layer: Layer, area: Int) {
  print = layer.strip.bolt.print
  (name, length) = (game.prints[print].name(), meters(layer.strip.length))

  // Tab stops at the row's button. A finger gives the row itself the focus, which outlasts the
  // touch.
  <li
    tabindex="-1"
    class.lit={spotlight.layer?.throw == layer.throw}
    on.pointerenter={spotlight.point_at(layer.throw)}
    on.pointerleave={spotlight.point_at(none)}
    on.focusin={spotlight.focus_on(layer.throw)}
    on.focusout={spotlight.blur()}
  >
    <Swatch class="swatch" print={print} aria-hidden="true"/>
    <div class="about">
      <b>{name}</b>
      <small>" {length} long, {square_meters(area)} in view"</small>
    </div>
    <OfferButton lot={:strip(layer.throw)} name="{length} strip of {name}"/>
  </li>
}
