import ./art/tool_pictures { ToolPicture }
import ./rules/tools { Tool }
import ./words/origins { origin }

// A tool, and the tale of where it came from.
pub view Invention(tool: Tool) {
  <div class="invention">
    <ToolPicture tool={tool}/>
    <div>
      <h4>"How we got the {tool.label}"</h4>
      <p>{origin(tool)}</p>
    </div>
  </div>
}
