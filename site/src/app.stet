import ./art/beasts { ShapePicture }
import ./art/pieces { PartPicture }
import ./rules/parts { Part }

view Page() {
  <main>
    <h1>"Loki Invents the Net"</h1>
    <ul class="columns">
      for part in Part.all {
        <li>
          <PartPicture part={part}/>
          for shape in part.slipped_by() { <ShapePicture shape={shape}/> }
          <p>"{part.label}: {part.slipped_by().map(shape => shape.label).join(", ")}"</p>
        </li>
      }
    </ul>
  </main>
}
