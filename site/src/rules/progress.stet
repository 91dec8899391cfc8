// All that is saved: the saga in progress, and the tools that have been collected.
import json { Json }
import ./chapters { chapters }
import ./journal { Journal, Move }
import ./rulebook { newest_rules }
import ./tools { Tool }

// `tools` has what was invented in earlier sagas.
pub data Progress { journal: Journal? = none, tools: List<Tool> = [] }

pub Progress is Json

pub fn Progress.collected(self) -> List<Tool> {
  claim every tool: Tool {
    result.has(tool) == (@tools.has(tool) or @has_invented(tool))
  }

  journal = @journal else return @tools
  invented = chapters(journal.saga()).filter_map(chapter => chapter.invention)
  @tools + invented.filter(tool => not @tools.has(tool))
}

spec fn Progress.has_invented(self, tool: Tool) -> Bool {
  journal = @journal else return false
  any chapter in chapters(journal.saga()) { chapter.invention == tool }
}

// Another tab may have saved since the player made up their mind. So each change is told which
// journal was `shown` then, and is for that one alone. This returns false if it's no longer there.
pub fn Progress.begin_saga(edit self, shown: Journal?, seed: Int) -> Bool {
  claim result == (old @journal == shown)
  claim if old @journal != shown { identical(self, old self) }

  // No tool is lost with the old saga, and none is gained. The new one has nets.
  claim if old @journal == shown {
    @tools == (old self).collected() and @journal == Journal { seed, rules: :nets, moves: [] }
  }

  if @journal != shown { return false }
  @tools = @collected()
  @journal = Journal { seed, rules: newest_rules }
  true
}

// As with `begin_saga`, the move is made only in the journal that was `shown`.
pub fn Progress.play(edit self, shown: Journal?, move: Move) {
  claim if old @journal != shown { identical(self, old self) }
  claim if old @journal == shown and shown is not none { Journal.record(move: move) called }
  claim @tools == old @tools
  claim @journal?.rules == (old @journal)?.rules

  if @journal != shown { return }
  if edit @journal is some(journal) { journal.record(move) }
}

// To skip a field that isn't known, or a move that is refused, would be to lose it without a word.
pub fn read_save(text: Str) -> Progress? {
  // No move of a save that is read is left out of its saga.
  claim if result?.journal is some(journal) { journal.plays_to_its_end() }

  found = json.decode_strict<Progress>(text) catch _ { return none }
  if found.journal is some(journal) and not journal.plays_to_its_end() { none } else { found }
}
