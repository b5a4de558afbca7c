import ./game
import ./prints/patterns { Patterns }
import ./stage/stage { Stage }
import ./stall/bolts { Bolts }

view Page() {
  <div class="page light">
    <Patterns prints={game.prints}/>
    <header><h1>"Unroll the Wax Prints"</h1></header>
    <main>
      <div class="floor"><Stage/></div>
      <div class="bolts"><Bolts/></div>
    </main>
  </div>
}
