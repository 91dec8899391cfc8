// All that the gods will have to go on at dawn.
import ../art/pieces { PartPicture }
import ../rules/gods { Gods }
import ../rules/parts { Kind, Part, of_kind, slips }
import ../rules/shapes { Shape }
import ./tokens { Tokens }
import ./warning { Warning }

// The parts that `considered` would slip are marked.
pub view Ledger(gods: Gods, considered: Shape?) {
  <section class="ledger" aria-labelledby="ledger-title">
    <header>
      <h3 id="ledger-title">"What the gods have"</h3>
      <div class="sightings">
        if gods.seen.is_empty() {
          "No shapes seen yet"
        } else {
          "Seen" <Tokens shapes={gods.seen} seen={gods.seen}/>
        }
      </div>
    </header>
    for kind in Kind.all {
      <div class="shelf">
        <h4>{kind.name}</h4>
        <ol aria-label="Their {kind.name}s, newest first">
          for part in of_kind(gods.parts, kind) {
            <Find
              part={part}
              seen={gods.seen}
              is_slipped={considered.map(shape => slips(shape, part)) else false}
            />
          }
        </ol>
      </div>
    }
    <p>
      "Beside each part are the shapes that slip it. The gods take a part from each row, so as to catch the most shapes that they have seen (ringed). In a tie they take the newest, on the left."
    </p>
    <div role="status">
      if gods.can_build_net() {
        <Warning>
          <b>"The gods can build a net. "</b>
          "Only its weight can be slipped, whatever is shown beside the other parts, and a capture in it binds you at once."
        </Warning>
      }
    </div>
  </section>
}

view Find(part: Part, seen: [Shape], is_slipped: Bool) {
  <li class="find fitted" class.slipped={is_slipped} data-part={part.name}>
    <PartPicture part={part}/>
    <small>{part.label}</small>
    <span class="sr-only">
      if is_slipped { "marked in green, slipped by" } else { "slipped by" }
    </span>
    <span class="flaws"><Tokens shapes={part.slipped_by()} seen={seen}/></span>
  </li>
}
