// A saga divided into chapters, each of which is a night and the morning after it.
import ./gods { first_trap }
import ./parts { Part }
import ./road { Place }
import ./rulebook { Rules }
import ./saga { Morning, Saga, Vision }
import ./shapes { Shape }
import ./tools { Tool, inventions }

pub data Chapter {
  key night: Int,
  place: Place,
  // All that Loki has imagined up to this morning.
  visions: List<Vision>,
  morning: Morning,
  // How often he has been caught, up to and including this morning.
  captures: Int,
  invention: Tool?,
}

pub fn chapters(saga: Saga) -> List<Chapter> {
  claim never panics
  claim result.size == saga.mornings.size

  // A chapter has that night's place and morning, so all that is proved of a saga holds of it.
  claim every night, chapter in result {
    chapter.night == night
      and chapter.rules() == saga.rules
      and chapter.place == saga.camps[night].place
      and chapter.morning == saga.mornings[night]
      and chapter.captures == saga.mornings[..night + 1].count(morning => morning.is_capture())
  }

  // It has every trap up to its own night, and knows nothing of the nights after it.
  claim every night, chapter in result {
    chapter.visions == saga.visions.filter(vision => vision.night <= night)
  }

  // Its tool comes from its own trap, and is in no earlier chapter.
  claim every night, chapter in result {
    if chapter.invention is some(tool) {
      tool.comes_from(chapter.morning.trap)
        and every earlier in 0..night { result[earlier].invention != tool }
    }
  }

  // It has no tool only if earlier chapters have all that its trap could give.
  claim every night, chapter in result {
    every tool: Tool {
      if chapter.invention is none and tool.comes_from(chapter.morning.trap) {
        any earlier in 0..night { result[earlier].invention == tool }
      }
    }
  }

  tools = inventions(saga.mornings.map(morning => morning.trap))
  told = List.filled_by(saga.mornings.size, night => Chapter {
    night,
    place: saga.camp_on(night).place,
    visions: saga.visions.filter(vision => vision.night <= night),
    morning: saga.mornings[night],
    captures: saga.mornings[..night + 1].count(morning => morning.is_capture()),
    invention: tools[night],
  })

  prove every night, tool in tools { told[night].invention == tool }
  told
}

pub fn Chapter.rules(self) -> Rules { @morning.gods.rules }

pub fn Chapter.last_night(self) -> List<Vision> {
  @visions.filter(vision => vision.night == @night)
}

// The night whose ashes first gave the gods this part, or none if they have always had it.
pub fn Chapter.source_of(self, part: Part) -> Int? {
  spec is_found = any vision in @visions { vision.clues.has(part) }

  claim (result is none) == (first_trap.parts().has(part) or not is_found)
  claim if result is some(night) {
    any at, vision in @visions {
      vision.night == night
        and vision.clues.has(part)
        and every earlier in @visions[..at] { not earlier.clues.has(part) }
    }
  }

  if first_trap.parts().has(part) { return none }
  @visions.first_where(vision => vision.clues.has(part))?.night
}

// The shapes that the gods had seen, and that their trap would catch.
pub fn Chapter.quarry(self) -> List<Shape> {
  claim every shape: Shape {
    result.has(shape) == (@morning.gods.seen.has(shape) and @morning.trap.catches(shape, @rules()))
  }

  @morning.gods.seen.filter(shape => @morning.trap.catches(shape, @rules()))
}
