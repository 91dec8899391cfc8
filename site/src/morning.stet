// The screen for a morning: what happened, and why the gods built what they did.
import ./art/chase { Chase }
import ./art/pieces { PartPicture }
import ./game
import ./invention { Invention }
import ./night/tokens { Tokens }
import ./rules/chapters { Chapter, chapters }
import ./rules/parts { Part }
import ./rules/saga { Saga }
import ./words/epilogue { epilogue, heading }
import ./words/phrases { capitalized, ordinal }
import ./words/telling

pub view Morning(chapter: Chapter, saga: Saga, on.finish) {
  var is_chase_over = false
  live ending = saga.ending()

  // The button waits for the chase, so that a double click on "Flee" can't skip the morning.
  task watch_chase {
    await sleep(2s)
    @is_chase_over = true
  }

  <div class="morning">
    <div class="tale">
      <div class="titled">
        <h2 tabindex="-1" autofocus>
          "The {ordinal(chapter.night)} morning " <small>{capitalized(chapter.place.label)}</small>
        </h2>
        <Chase
          rules={saga.rules}
          place={chapter.place}
          trap={chapter.morning.trap}
          shape={chapter.morning.shape}
          is_playing={true}
          description={telling.picture(chapter)}
        />
      </div>
      <article class="vellum after-chase" class.capture={chapter.morning.is_capture()}>
        <h3>{telling.title(chapter)}</h3>
        for paragraph in telling.paragraphs(chapter) { <p>{paragraph}</p> }
      </article>
    </div>
    <div class="aftermath">
      <Reasons chapter={chapter}/>
      <div class="vellum gift after-chase">
        if chapter.invention is some(tool) {
          <Invention tool={tool}/>
        } else {
          <p>"The gods had tried all this before, and nothing new came of it."</p>
        }
      </div>
      if @ending is some(end) {
        <div class="vellum ending after-chase">
          <h3>{heading(end)}</h3>
          <p>{epilogue(end, chapters(saga))}</p>
        </div>
      }
      <button
        class="primary after-chase"
        disabled={not @is_chase_over}
        on.click={if @ending is none { game.play(:make_camp) } else { on.finish() }}
      >
        if @ending is none { "Run until nightfall" } else { "Read the saga" }
      </button>
    </div>
  </div>
}

view Reasons(chapter: Chapter) {
  live gods = chapter.morning.gods
  live parts = chapter.morning.trap.parts()

  <section class="reasons">
    <h3>"What the gods built"</h3>
    <ul>
      for part in @parts {
        <li>
          <PartPicture part={part}/>
          <div><b>{capitalized(part.label)}</b> <small>{origin(chapter, part)}</small></div>
          if chapter.rules().holds_in_net(part, @parts) {
            <i>"holds in a net"</i>
          } else {
            <span class="sr-only">"slipped by"</span>
            <Tokens shapes={part.slipped_by()} seen={@gods.seen}/>
          }
        </li>
      }
    </ul>
    <p>{reasoning(chapter)}</p>
  </section>
}

fn origin(chapter: Chapter, part: Part) -> Text {
  night = chapter.source_of(part) else return "known of old"
  "from your ashes, on the {ordinal(night)} night"
}

fn reasoning(chapter: Chapter) -> Text {
  gods = chapter.morning.gods
  traps = gods.buildable()
  if traps.size == 1 { return "It was the only trap that they could build." }
  if gods.seen.is_empty() {
    return "They had seen none of your shapes, so they took their newest parts."
  }

  best = chapter.quarry().size
  rivals = traps.count(trap => gods.score(trap) == best)
  standing = if rivals == 1 {
    "It was the best of the {traps.size} traps that they could build."
  } else {
    "Of the {traps.size} traps that they could build, {rivals} tied for best, so they took the newest parts."
  }

  "It catches {best} of the {gods.seen.size.with_noun("shape", "shapes")} that they had seen. {standing}"
}
