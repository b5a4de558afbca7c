import icons { Icon }
import ../balafon
import ../game
import ../hint
import ./help
import ./week

pub view Toolbar() {
  <div class="tools">
    <Tool label="Ask Nana Benz" aria-disabled={game.phase != :between_throws} on.click={hint.ask()}>
      <Icon name={icons.lightbulb}/>
    </Tool>
    <Tool label="Take back the throw" disabled={not game.has_begun} on.click={game.undo()}>
      <Icon name={icons.undo_2}/>
    </Tool>
    <Tool
      label="Start the day over"
      disabled={not game.has_begun}
      on.click={week.ask_to_start_over()}
    >
      <Icon name={icons.rotate_ccw}/>
    </Tool>
    <Tool
      label={if balafon.is_on { "Turn the sound off" } else { "Turn the sound on" }}
      on.click={balafon.toggle()}
    >
      <Icon name={if balafon.is_on { icons.volume_2 } else { icons.volume_x }}/>
    </Tool>
    <Tool label="How to play" on.click={help.open()}><Icon name={icons.circle_help}/></Tool>
  </div>
}

view Tool(label: Str, children: view(), ...button) {
  <button class="ghost icon" aria-label={label} data-tip={label} ...>children()</button>
}
