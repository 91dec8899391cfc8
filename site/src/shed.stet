// Every tool that can be invented, with the tales of those that have been, in this saga or any
// other.
import ./art/tool_pictures { ToolPicture }
import ./invention { Invention }
import ./rules/tools { Tool }
import ./words/phrases { the_parts }

pub view Shed(collected: [Tool]) {
  live missing = Tool.all.filter(tool => not collected.has(tool))

  <div class="shed">
    <header>
      <h2>"Where tools came from"</h2>
      <p class="count">
        "{Tool.all.size - @missing.size} of {Tool.all.size} invented, in all your sagas"
      </p>
    </header>
    <ul class="invented">
      for tool in Tool.all.filter(tool => collected.has(tool)) {
        <li class="vellum"><Invention tool={tool}/></li>
      }
    </ul>
    if not @missing.is_empty() {
      <h3>"Still to be invented"</h3>
      <p>
        "Lead the gods to build a trap with the right parts. Each morning’s trap yields one tool at most."
      </p>
      <ul class="missing">
        for tool in @missing {
          <li><ToolPicture tool={tool}/> "Needs {the_parts(tool.recipe)}"</li>
        }
      </ul>
    }
  </div>
}
