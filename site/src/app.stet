import ./game
import ./prints/patterns { Patterns }
import ./stage/stage { Stage }

view Page() {
  <div class="page light">
    <Patterns prints={game.prints}/>
    <header><h1>"Unroll the Wax Prints"</h1></header>
    <main><Stage/></main>
  </div>
}
