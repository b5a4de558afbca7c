import widgets/dialog
import widgets/tooltips
import ./frame/bunting { Bunting }
import ./frame/closing { Closing }
import ./frame/help { Help }
import ./frame/keys
import ./frame/presses
import ./frame/toolbar { Toolbar }
import ./frame/week { DayPicker }
import ./game
import ./playback
import ./prints/patterns { Patterns }
import ./stage/stage { Stage }
import ./stall/bolts { Bolts }
import ./stall/commentary { Commentary }
import ./stall/customers { Customers }
import ./stall/pile { PileList }
import ./stall/plan { PlannedRise, PlannedSales }
import ./words { francs }

view Page() {
  <div
    class="page"
    class.light={game.day != :night}
    class.dark={game.day == :night}
    on.mount={presses.listen()}
    on.keydown={keys.press(event)}
  >
    <Patterns prints={game.prints}/>
    <Bunting/>
    <header>
      <h1>"Unroll the Wax Prints"</h1>
      <div class="today">
        <DayPicker/>
        <div class="money">
          <p class="takings">
            <span class="wide-only">"Takings "</span>
            <b>{francs(playback.market_now.takings())}</b>
            if game.day.target is some(target) { " of {francs(target)}" }
          </p>
          <PlannedRise/>
        </div>
      </div>
      <div class="toolbar"><Toolbar/></div>
    </header>
    <main>
      <div class="customers"><Customers/></div>
      <div class="floor">
        <div class="scene">
          <Stage/>
          if game.phase == :closed { <Closing/> } else { <Commentary/> }
        </div>
        <div class="planned"><PlannedSales/></div>
      </div>
      <div class="bolts"><Bolts/></div>
      <div class="strips"><PileList/></div>
    </main>
    <Help/>
    <dialog.ConfirmDialog/>
    <tooltips.Tooltips/>
  </div>
}
