// The shapes that Loki can take. `himself` is what is left to him when he has thought of no other.
import json { Json }

pub table Shape | label: Str {
  salmon        | "salmon"
  seal          | "seal"
  falcon        | "falcon"
  fly           | "fly"
  mare          | "mare"
  hare          | "hare"
  adder         | "adder"
  crone         | "crone"
  himself       | "trickster"
}

pub Shape is Json

pub const disguises: List<Shape> = Shape.all.filter(shape => shape != :himself)
