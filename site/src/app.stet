import widgets/tooltips
import ./game
import ./night/night { Night }
import ./prologue { Prologue }

view Page() {
  <div class="page dark">
    if game.saga is some(saga) {
      <main><Night saga={saga}/></main>
    } else {
      <Prologue on.begin={game.take_new_road()}/>
    }
    <tooltips.Tooltips/>
  </div>
}
