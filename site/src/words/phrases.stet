// The small pieces that the page's sentences are made of.
import ../rules/parts { Part }
import ../rules/shapes { Shape }

const ordinals: List<Str> = [
  "first", "second", "third", "fourth", "fifth", "sixth", "seventh", "eighth", "ninth",
]

// Counts from zero, as nights do.
pub fn ordinal(index: Int) -> Text { ordinals[index] }

pub fn capitalized(text: Str) -> Text {
  text.first_bytes(1).upper_ascii() + text[text.first_bytes(1).size..]
}

pub fn listed(items: [Text]) -> Text {
  last = items.last() else return ""
  if items.size == 1 { last } else { "{items[..items.size - 1].join(", ")} and {last}" }
}

pub fn the_parts(parts: [Part]) -> Text { listed(parts.map(part => "the {part.label}")) }

pub fn the_shapes(shapes: [Shape]) -> Text { listed(shapes.map(shape => "the {shape.label}")) }

// This follows "flee" or "fled".
pub fn as_shape(shape: Shape) -> Text {
  match shape {
    :himself => "in his own skin"
    :adder => "as an adder"
    else => "as a {shape.label}"
  }
}

expect listed([]) == ""
expect the_shapes([:hare]) == "the hare"
expect the_parts([:rope, :log, :gate]) == "the bast rope, the driftwood log and the wicker gate"
expect capitalized("the hare") == "The hare" and capitalized("Ægir") == "Ægir"
