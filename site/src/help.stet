import widgets/dialog
import ./art/beasts { ShapePicture }
import ./art/pieces { PartPicture }
import ./art/tool_pictures { ToolPicture }
import ./rules/shapes { Shape }

pub view Help(on.close) {
  <dialog.Dialog class="help" aria-label="How to play" on.close={on.close()}>
    <h2 tabindex="-1" autofocus>"Stay free for nine nights"</h2>
    <ol>
      <li>
        <PartPicture part={:rope}/>
        <p>
          <b>"Imagine a trap. "</b>
          "Give it a cord, a weight, a bait and a hinge. A shape that slips any one of them slips the whole trap, and you may take that shape in the morning if it suits the place."
        </p>
      </li>
      <li>
        <PartPicture part={:anvil}/>
        <p>
          <b>"Mind the ashes. "</b>
          "Each trap leaves one part for the gods: of those that are still secret, the slowest to burn. You have time for three traps a night, but one may be enough."
        </p>
      </li>
      <li>
        <ShapePicture shape={:salmon}/>
        <p>
          <b>"Outguess the gods. "</b>
          "From the parts that they have, they build the trap that catches the most shapes they have seen you take. In a tie they use their newest cord, then weight, bait and hinge. Work out that trap, and flee in a shape that slips it."
        </p>
      </li>
      <li>
        <ToolPicture tool={:net}/>
        <p>
          <b>"Live to tell it. "</b>
          "You can talk your way out of two captures, but not a third. Win or lose, their traps become the world’s tools."
        </p>
      </li>
    </ol>
    <ul class="legend" aria-label="Loki’s shapes">
      for shape in Shape.all {
        <li><ShapePicture shape={shape}/> {shape.label}</li>
      }
    </ul>
    <button class="primary" on.click={on.close()}>"To the fire"</button>
  </dialog.Dialog>
}
