// The first screen, which says what the game is.
import ./art/fireside { Fireside }
import ./rules/rulebook { newest_rules }

// The children go under the title.
pub view Prologue(on.begin, children: view()) {
  <main class="prologue">
    <h1>"Loki Invents the Net"</h1>
    children()
    <Fireside
      rules={newest_rules}
      place={:falls}
      parts={[:linen, :stones, :herring, :drawstring]}
      is_sprung={true}
      ashes={[]}
      description="Loki sits by a fire, and sees a net in the smoke."
    />
    <p class="lead">
      "The gods are hunting you. Each night you imagine the traps that they might set, to learn which shapes could slip them. But no trap burns completely, and each morning they sift your ashes."
    </p>
    <button class="primary" on.click={on.begin()}>"Light the fire"</button>
  </main>
}
