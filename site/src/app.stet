// The frame of the page, and which screen is in it.
import icons { Icon }
import widgets/dialog
import widgets/tabs
import widgets/tooltips
import ./book { Book }
import ./game
import ./help { Help }
import ./link
import ./morning { Morning }
import ./night/night { Night }
import ./prologue { Prologue }
import ./rules/chapters { chapters }
import ./rules/rulebook { newest_rules }
import ./rules/saga { Saga }
import ./save
import ./share { BrowserCopier, Copier }
import ./shed { Shed }
import ./trail { TappedTip, Trail }

with Copier = BrowserCopier {}

// Nothing is left to chance once a road has been dealt.
claim never uses Random except [game.take_new_road]

// No saga in which a move has been made is erased without a yes.
claim before save.replace_saga(shown, _) {
  (shown?.moves.size else 0) == 0 or dialog.confirm returned true
}

// Nor is a save that can't be read. The other two writes first look for one, and find none.
claim before save.replace_unreadable(_, _) { dialog.confirm returned true }
claim before save.replace_saga(_, _) { save.unreadable_text returned none }
claim before save.record_move(_) { save.unreadable_text returned none }

// Nothing else writes the save.
claim never uses Storage.set except [save.replace_saga, save.replace_unreadable, save.record_move]

table Screen | label: Str {
  flight     | "The flight"
  book       | "The saga"
  shed       | "The tools"
}

var is_help_open = false

fn begin() {
  if (await game.take_new_road()).turns_to_fire { @is_help_open = true }
}

fn follow_link() {
  is_first_fire = game.saga is none
  if await link.follow() and is_first_fire { @is_help_open = true }
}

view Page() {
  task open_link { await follow_link() }

  <div class="page dark">
    if game.saga is some(saga) {
      <Game saga={saga}/>
    } else {
      <Prologue on.begin={await begin()}><LinkNotice/></Prologue>
    }
    if @is_help_open {
      <Help rules={game.saga?.rules else newest_rules} on.close={@is_help_open = false}/>
    }
    <dialog.ConfirmDialog/>
    <tooltips.Tooltips/>
  </div>
}

view Game(saga: Saga) {
  var screen = Screen.flight

  task open_at_top {
    restart on saga.phase, @screen

    Window.scroll_to("masthead")
  }

  fn read_saga() {
    @screen = :book
    Window.focus("book-title")
  }

  fn take_new_road() {
    if (await game.take_new_road()).turns_to_fire { @screen = :flight }
  }

  fn retrace_road() {
    if (await game.retrace_road()).turns_to_fire { @screen = :flight }
  }

  <header id="masthead" class="masthead">
    <h1>"Loki Invents the Net"</h1>
    <Trail saga={saga}/>
    <div class="controls">
      <tabs.Tabs
        id="screens"
        aria-label="Screens"
        items={Screen.all}
        selected={@screen}
        on.select={@screen = value}
      >
        view label(screen) { {screen.label} }
      </tabs.Tabs>
      <button
        class="ghost icon"
        aria-label="How to play"
        data-tip="How to play"
        on.click={@is_help_open = true}
      >
        <Icon name={icons.circle_question_mark}/>
      </button>
      <button
        class="ghost icon"
        aria-label="Start over"
        data-tip="Start over"
        on.click={await take_new_road()}
      >
        <Icon name={icons.rotate_ccw}/>
      </button>
    </div>
  </header>
  <TappedTip saga={saga}/>
  <main>
    if save.is_unsaved { <UnsavedNotice/> }
    <LinkNotice/>
    <tabs.Panel id="screens">
      // The stage is only hidden, so that a half-made trap is still there after a look elsewhere.
      <div hidden={@screen != :flight}><Stage saga={saga} on.finish={read_saga()}/></div>
      if @screen == :shed { <Shed collected={game.collected}/> }
      if @screen == :book and game.road_seed is some(seed) {
        <Book saga={saga} seed={seed}>
          if saga.ending() is not none {
            <button class="primary" on.click={await take_new_road()}>"Begin a new saga"</button>
            <button on.click={await retrace_road()}>"Try this road again"</button>
          }
        </Book>
      }
    </tabs.Panel>
  </main>
}

// It takes room of its own, so as to cover nothing. On a phone that is far above the bench.
view UnsavedNotice() {
  task come_into_sight { Window.scroll_to("masthead") }

  <p class="notice" role="alert">"This game isn’t saved."</p>
}

view LinkNotice() {
  if link.notice is some(words) { <p class="notice" role="alert">{words}</p> }
}

view Stage(saga: Saga, on.finish) {
  if saga.phase == :morning and chapters(saga).last() is some(chapter) {
    <Morning chapter={chapter} saga={saga} on.finish={on.finish()} key={chapter.night}/>
  } else {
    <Night saga={saga} key={(game.road_seed, saga.night())}/>
  }
}
