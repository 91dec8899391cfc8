import widgets/tooltips
import ./game
import ./morning { Morning }
import ./night/night { Night }
import ./prologue { Prologue }
import ./rules/chapters { chapters }
import ./rules/saga { Saga }

view Page() {
  <div class="page dark">
    if game.saga is some(saga) {
      <main><Stage saga={saga}/></main>
    } else {
      <Prologue on.begin={game.take_new_road()}/>
    }
    <tooltips.Tooltips/>
  </div>
}

view Stage(saga: Saga) {
  if saga.phase == :morning and chapters(saga).last() is some(chapter) {
    <Morning chapter={chapter} ending={saga.ending()} key={chapter.night}/>
  } else {
    <Night saga={saga} key={saga.night()}/>
  }
}
