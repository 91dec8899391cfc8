// The illustrated saga, as far as it has got.
import ./art/chase { Chase }
import ./art/fireside { Fireside }
import ./invention { Invention }
import ./rules/chapters { Chapter, chapters }
import ./rules/saga { Ending, Saga }
import ./share { Share }
import ./words/epilogue { epilogue, heading, tally }
import ./words/phrases { ordinal }
import ./words/telling

// The children are the buttons that go at the foot of the page.
pub view Book(saga: Saga, seed: Int, children: view()) {
  live told = chapters(saga)

  <div class="book vellum">
    <header>
      <h2 id="book-title" tabindex="-1">"The Saga of Loki’s Flight"</h2>
      <Share seed={seed} key={seed}/>
      if @told.is_empty() {
        <p>"Nothing is written yet. A chapter is added each morning."</p>
      } else {
        <p class="tally">{tally(@told)}</p>
      }
    </header>
    for chapter in @told { <Leaf chapter={chapter}/> }
    if saga.ending() is some(ending) {
      <section class="epilogue">
        <Braid/>
        <h3>{heading(ending)}</h3>
        if @told.last() is some(last) { <LastPlate ending={ending} chapter={last}/> }
        <p>{epilogue(ending, @told)}</p>
      </section>
    }
    <footer>
      children()
      if not @told.is_empty() {
        <button on.click={Window.print()}>"Print the saga"</button>
      }
    </footer>
  </div>
}

view Leaf(chapter: Chapter) {
  <section class="leaf">
    <Braid/>
    <h3><small>"The {ordinal(chapter.night)} morning"</small> " {telling.title(chapter)}"</h3>
    <Chase
      rules={chapter.rules()}
      place={chapter.place}
      trap={chapter.morning.trap}
      shape={chapter.morning.shape}
      is_playing={false}
      description={telling.picture(chapter)}
    />
    for paragraph in telling.paragraphs(chapter) { <p>{paragraph}</p> }
    if chapter.invention is some(tool) { <aside><Invention tool={tool}/></aside> }
  </section>
}

view LastPlate(ending: Ending, chapter: Chapter) {
  match ending {
    :free => <Fireside
      rules={chapter.rules()}
      place={:shore}
      parts={[:linen, :stones, :herring, :drawstring]}
      is_sprung={false}
      ashes={[]}
      description="Loki sits by the sea, thinking of nets."
    />
    :bound | :netted => <Chase
      rules={chapter.rules()}
      place={:forge}
      trap={chapter.morning.trap}
      shape={:himself}
      is_playing={false}
      description="Loki is held in the {if ending == :netted { "net" } else { "last trap" }}, in his own skin."
    />
  }
}

view Braid() {
  turns = " t20 0".repeat(9)

  <svg class="braid" viewBox="-4 -12 208 24" aria-hidden="true">
    <path d="M0 0 q10 -14 20 0{turns}" stroke="#b23a28"/>
    <path d="M0 0 q10 14 20 0{turns}" stroke="#4f81ad"/>
  </svg>
}
