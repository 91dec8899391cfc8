// How a saga ends.
import ../rules/chapters { Chapter }
import ../rules/saga { Ending }

pub table heading(ending: Ending) -> Str {
  :free   => "Loki goes free"
  :bound  => "Loki is bound"
  :netted => "Loki is bound in the net"
}

pub fn epilogue(ending: Ending, chapters: [Chapter]) -> Text {
  has_net = chapters.any(chapter => chapter.invention == :net)
  match ending {
    :free => "After nine mornings the gods had more new things than they could carry, and went home to try them. "
      + if has_net {
        "Loki is out there still, and every net that comes up empty has just missed him."
      } else if chapters.any(chapter => chapter.rules() == :nets) {
        "Kvasir had read the net’s pattern in the ash, but they never built it, and Loki has had the fish to himself ever since."
      } else {
        "But Loki kept the net to himself, and he has lived on fish ever since."
      }
    :bound => "So Loki was bound under the earth, {blame(chapters)}. He is still looking for the flaw in it, and when he tries one, we call it an earthquake."
    :netted => "So Loki was carried under the earth, {blame(chapters)}, and no one troubled to take him out of it. He is still picking at the knots, and that is why a net tangles whenever it is left alone."
  }
}

fn blame(chapters: [Chapter]) -> Text {
  last = chapters.last() else panic("Loki was bound before the first morning")
  match last.morning.trap.parts().count(part => last.source_of(part) is not none) {
    0 => "in the oldest trap that the gods knew"
    4 => "in a trap that had come, every part of it, from his own fire"
    count => "in a trap that owed {count} of its 4 parts to his own fire"
  }
}

pub fn tally(chapters: [Chapter]) -> Text {
  escapes = chapters.count(chapter => not chapter.morning.is_capture())
  traps = chapters.sum(chapter => chapter.last_night().size)
  tools = chapters.count(chapter => chapter.invention is not none)
  "{traps.with_noun("trap", "traps")} imagined · {escapes.with_noun("escape", "escapes")} · {tools.with_noun("tool", "tools")} invented"
}
