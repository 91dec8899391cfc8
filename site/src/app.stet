// The frame of the page, and which screen is in it.
import widgets/tabs
import widgets/tooltips
import ./book { Book }
import ./game
import ./morning { Morning }
import ./night/night { Night }
import ./prologue { Prologue }
import ./rules/chapters { chapters }
import ./rules/saga { Saga }
import ./trail { Trail }

table Screen | label: Str {
  flight     | "The flight"
  book       | "The saga"
}

view Page() {
  <div class="page dark">
    if game.saga is some(saga) {
      <Game saga={saga}/>
    } else {
      <Prologue on.begin={game.take_new_road()}/>
    }
    <tooltips.Tooltips/>
  </div>
}

view Game(saga: Saga) {
  var screen = Screen.flight

  fn read_saga() {
    @screen = :book
    Window.focus("book-title")
  }

  <header class="masthead">
    <h1>"Loki Invents the Net"</h1>
    <Trail saga={saga}/>
    <tabs.Tabs
      id="screens"
      aria-label="Screens"
      items={Screen.all}
      selected={@screen}
      on.select={@screen = value}
    >
      view label(screen) { {screen.label} }
    </tabs.Tabs>
  </header>
  <main>
    <tabs.Panel id="screens">
      // The stage is only hidden, so that a half-made trap is still there after a look elsewhere.
      <div hidden={@screen != :flight}><Stage saga={saga} on.finish={read_saga()}/></div>
      if @screen == :book { <Book saga={saga}></Book> }
    </tabs.Panel>
  </main>
}

view Stage(saga: Saga, on.finish) {
  if saga.phase == :morning and chapters(saga).last() is some(chapter) {
    <Morning chapter={chapter} ending={saga.ending()} on.finish={on.finish()} key={chapter.night}/>
  } else {
    <Night saga={saga} key={saga.camp()}/>
  }
}
