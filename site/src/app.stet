import widgets/tooltips
import ./frame/toolbar { Toolbar }
import ./game
import ./prints/patterns { Patterns }
import ./stage/stage { Stage }
import ./stall/bolts { Bolts }
import ./stall/commentary { Commentary }
import ./stall/customers { Customers }
import ./words { francs }

view Page() {
  <div class="page light">
    <Patterns prints={game.prints}/>
    <header>
      <h1>"Unroll the Wax Prints"</h1>
      <p class="takings">"Takings " <b>{francs(game.market.takings())}</b></p>
      <Toolbar/>
    </header>
    <main>
      <div class="customers"><Customers/></div>
      <div class="floor"><Stage/><Commentary/></div>
      <div class="bolts"><Bolts/></div>
    </main>
    <tooltips.Tooltips/>
  </div>
}
