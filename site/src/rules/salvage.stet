// What can be kept from a save that can't be read.
import json
import ./tools { Tool }

pub fn salvaged_tools(save: Str) -> List<Tool> {
  claim every tool: Tool { result.has(tool) == listed_names(save).has(tool.name) }
  claim every tool: Tool { result.count(kept => kept == tool) <= 1 }

  names = listed_names(save)
  Tool.all.filter(tool => names.has(tool.name))
}

// The strings in the "tools" list at the top of any well-formed JSON, even if it repeats a name or
// is nested very deeply.
fn listed_names(save: Str) -> List<Text> {
  options = json.Options { allow_duplicates: true, keep_deeper_raw: true }
  document = json.parse_with(save, options) catch _ { return [] }
  entries = document.at("tools").as_list() else return []
  var names = List<Text>()
  for entry in entries {
    if entry.as_text() is some(name) { names.push(name) }
  }

  names
}
