// Every question that a link can bring up, whatever another tab saves while it is open.
import json
import test_tabs { BrowserTab, css, role, wait }
import ./playing { open_saved, save_of, text_of }
import ./rules/journal { Journal }
import ./rules/traps { Trap }

with test_tabs

const bound: Str = embed "rules/old_saves/bound.json"

type Save = begun | finished | nonsense | damaged | new_road | removed

fn Save.text(self) -> Text? {
  chain = Trap { cord: :chain, weight: :log, bait: :honey, hinge: :gate }
  match self {
    :begun => save_of(Journal { seed: 1, moves: [:imagine(chain)] })
    :finished => save_of(json.decode<Journal>(bound))
    :nonsense => "nonsense"
    :damaged => save_of(Journal { seed: 1, moves: [:make_camp] }, tools: [:bell])
    :new_road => save_of(Journal { seed: 5 })
    :removed => none
  }
}

// A save that is asked about, and what another tab makes of it before the answer.
fn each_race() -> (Save, Save) {
  (each(Save.begun, :finished, :nonsense, :damaged), Save.all[each(0..Save.all.size)])
}

// Opens a save that is worth a question, by the link to road 6 or else by a button.
fn ask_about(save: Save, is_by_link: Bool) -> BrowserTab {
  text = save.text() else panic("nothing is asked without a save")
  tab = open_saved(text, address: if is_by_link { "/?road=6" } else { "/" })
  if not is_by_link {
    tab.click(if tab.is_visible("Start over") { "Start over" } else { "Light the fire" })
  }

  tab
}

// Says yes for as long as the page asks, and returns each question's title and words.
fn agree_to_all(tab: BrowserTab) -> List<Text> {
  var questions = List<Text>()
  while tab.count(css("dialog.confirm")) == 1 {
    questions.push(text_of(tab, "dialog.confirm :is(h2, p)"))
    tab.click(css("dialog.confirm .danger"))
  }

  questions
}

fn questions_about(save: Save, since: Save, is_by_link: Bool) -> List<Text> {
  tab = ask_about(save, is_by_link)
  tab.store(:local, "progress", since.text())
  questions = agree_to_all(tab)
  tab.close()
  questions
}

test "a link asks just what a button would, and says each time where it leads" {
  (save, since) = each_race()
  by_button = questions_about(save, since, false)
  expect not by_button.is_empty() and not by_button.any(question => question.contains("link"))
  expect questions_about(save, since, true)
    == by_button.map(question => "{question} The link that you opened leads to Road 6.")
}

test "a yes to a link gives its road, or else erases nothing and says so, and a no says nothing" {
  (save, since) = each_race()
  (is_heard, answer) = (each(true, false), each("yes", "no", "a button's yes"))
  tab = ask_about(save, answer != "a button's yes")
  tab.store(:local, "progress", since.text(), is_heard: is_heard)
  if answer == "no" { tab.click("Cancel") } else { _ = agree_to_all(tab) }

  // The news of the other tab's save may come only now.
  stored = tab.stored(:local, "progress")
  tab.store(:local, "progress", stored)
  wait(1s)

  said = tab.texts(role(:alert)).filter(words => words.contains("link"))
  if answer != "yes" {
    expect said == []
  } else if stored == since.text() {
    expect since != save
    expect said == ["The link to Road 6 wasn’t followed, because another tab changed the save."]
  } else {
    expect said == [] and since is not (:new_road | :removed)
    if tab.is_visible("To the fire") { tab.click("To the fire") }
    tab.click("The saga")
    expect text_of(tab, ".road") == "Road 6"
  }
}
