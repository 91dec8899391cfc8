// What the player is asked before a save is erased. A `postscript` is added to the question's end.
import widgets/dialog
import ./rules/journal { Journal }
import ./rules/salvage { salvaged_tools }

// A saga in which no move has been made isn't worth a question.
pub fn may_erase(journal: Journal, postscript: Str) -> Bool {
  if journal.moves.is_empty() { return true }
  is_over = journal.saga().ending() is not none
  await dialog.confirm(
    if is_over { "Erase this saga?" } else { "Give up this saga?" },
    detail: "Its chapters will be lost, but you keep the tools.{postscript}",
    accept: if is_over { "Erase it" } else { "Give it up" },
    is_destructive: true,
  )
}

pub fn may_erase_unreadable(text: Str, postscript: Str) -> Bool {
  kept = salvaged_tools(text).size
  outcome: Text = if kept == 0 {
    "its saga and its tools will be lost"
  } else {
    "its saga will be lost, but {kept.with_noun("tool", "tools")} will be kept"
  }

  await dialog.confirm(
    "Your saved game can’t be read",
    detail: "It is damaged, or comes from a newer version of this page. If you start afresh, {outcome}.{postscript}",
    accept: "Start afresh",
    is_destructive: true,
  )
}
