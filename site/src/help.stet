import widgets/dialog
import ./art/beasts { ShapePicture }
import ./art/pieces { PartPicture }
import ./art/tool_pictures { ToolPicture }
import ./rules/rulebook { Rules }
import ./rules/shapes { Shape }

pub view Help(rules: Rules, on.close) {
  live has_nets = rules == :nets

  <dialog.Dialog class="help" aria-label="How to play" on.close={on.close()}>
    <h2 tabindex="-1" autofocus>"Stay free for nine nights"</h2>
    <ol>
      <li>
        <PartPicture part={:rope}/>
        <p>
          <b>"Imagine a trap. "</b>
          "Give it a cord, a weight, a bait and a hinge. {if @has_nets { "Unless it is a net, a" } else { "A" }} shape that slips any one of them slips the whole trap, and you may take that shape in the morning if it suits the place."
        </p>
      </li>
      <li>
        <PartPicture part={:anvil}/>
        <p>
          <b>"Mind the ashes. "</b>
          "Each trap{if @has_nets { " but a net" } else { "" }} leaves one part for the gods: of those that are still secret, the slowest to burn. You have time for three traps a night, but one may be enough."
        </p>
      </li>
      <li>
        <ShapePicture shape={:salmon}/>
        <p>
          <b>"Outguess the gods. "</b>
          "From the parts that they have, they build the trap that catches the most shapes they have seen you take. In a tie they use their newest cord, then weight, bait and hinge. Work out that trap, and flee in a shape that slips it."
        </p>
      </li>
      if @has_nets {
        <li>
          <PartPicture part={:linen}/>
          <p>
            <b>"Fear the net. "</b>
            "Any trap with the linen twine and the drawstring is a net, and only its weight can be slipped. Imagine one, and the gods find all four parts. They can build one whenever they have those two, and a capture in it binds you at once. At Franang’s Falls, your first trap must be a net."
          </p>
        </li>
      }
      <li>
        <ToolPicture tool={:net}/>
        <p>
          <b>"Live to tell it. "</b>
          "You can talk your way out of two captures, but not a third{if @has_nets { ", and never out of a net" } else { "" }}. Win or lose, their traps become the world’s tools."
        </p>
      </li>
    </ol>
    <ul class="legend" aria-label="Loki’s shapes">
      for shape in Shape.all {
        <li><ShapePicture shape={shape}/> {shape.label}</li>
      }
    </ul>
    <button class="primary" on.click={on.close()}>"To the fire"</button>
  </dialog.Dialog>
}
