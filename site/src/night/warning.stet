import ../art/tool_pictures { ToolPicture }

// A warning of the net.
pub view Warning(children: view()) {
  <div class="warning"><ToolPicture tool={:net}/> <p>children()</p></div>
}
