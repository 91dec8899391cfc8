// The road's number, and a link to it, under the saga's title.
import browser
import ./rules/links { link_to }

// The clipboard is behind this port so that a test can have it refuse.
pub port Copier {
  write(text: Str) within forever -> copied | refused
}

pub data BrowserCopier {}

pub BrowserCopier is Copier {
  fn write(self, text: Str) -> Copier.write {
    if await Clipboard.write(text) { :copied } else { :refused }
  }
}

type Outcome = untried | copied | refused

pub view Share(seed: Int) {
  claim never uses Storage

  var link = link_to(seed, window.origin + Window.address())
  var outcome = Outcome.untried

  fn copy_link(text: Str) {
    @outcome = :untried
    @outcome = if await Copier.write(text) is :copied { :copied } else { :refused }
  }

  <div class="share">
    <p class="road">"Road {seed}"</p>
    if @link is some(link) {
      <button on.click={await copy_link(link)}>"Copy a link to this road"</button>
      <p role="status">
        match @outcome {
          :untried => ""
          :copied => "Link copied."
          :refused => "This browser wouldn’t copy the link, so copy it by hand."
        }
      </p>
      // The focus selects it, so that the keyboard can copy it too.
      if @outcome == :refused {
        <p id="link" tabindex="0" autofocus on.focus={select_link()}>{link}</p>
      }
    }
  </div>
}

fn select_link() {
  if document.get_element_by_id("link") is some(element) {
    document.get_selection()?.select_all_children(element)
  }
}
