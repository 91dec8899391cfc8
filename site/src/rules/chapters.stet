// A saga divided into chapters, each of which is a night and the morning after it.
import ./gods { first_trap }
import ./parts { Part }
import ./road { Place }
import ./saga { Morning, Saga, Vision }
import ./shapes { Shape }
import ./tools { Tool, inventions }

pub data Chapter {
  key night: Int,
  place: Place,
  // All that Loki has imagined up to this morning.
  visions: List<Vision>,
  morning: Morning,
  // How often he has been caught, up to and including this morning.
  captures: Int,
  invention: Tool?,
}

pub fn chapters(saga: Saga) -> List<Chapter> {
  claim result.size == saga.mornings.size

  // A chapter knows nothing of the nights after it.
  claim every night, chapter in result { chapter.visions.all(vision => vision.night <= night) }

  // Its tool comes from its own trap, and is in no earlier chapter.
  claim every night, chapter in result {
    if chapter.invention is some(tool) {
      tool.comes_from(chapter.morning.trap)
        and every earlier in 0..night { result[earlier].invention != tool }
    }
  }

  tools = inventions(saga.mornings.map(morning => morning.trap))
  List.filled_by(saga.mornings.size, night => Chapter {
    night,
    place: saga.camp_on(night).place,
    visions: saga.visions.filter(vision => vision.night <= night),
    morning: saga.mornings[night],
    captures: saga.mornings[..night + 1].count(morning => morning.is_capture()),
    invention: tools[night],
  })
}

pub fn Chapter.last_night(self) -> List<Vision> {
  @visions.filter(vision => vision.night == @night)
}

// The night whose ashes first gave the gods this part, or none if they have always had it.
pub fn Chapter.source_of(self, part: Part) -> Int? {
  if first_trap.parts().has(part) { return none }
  @visions.first_where(vision => vision.clue == part)?.night
}

// The shapes that the gods had seen, and that their trap would catch.
pub fn Chapter.quarry(self) -> List<Shape> {
  @morning.gods.seen.filter(shape => @morning.trap.catches(shape))
}
