// The things that traps are made of, and the shapes that get past each of them.
import json { Json }
import ./shapes { Shape }

pub type Kind = cord | weight | bait | hinge

// No two parts take equally long to burn, so there is never a doubt about which is left.
pub table Part | kind: Kind | label: Str      | minutes_to_burn: Int {
  rope         | :cord      | "bast rope"     | 5
  chain        | :cord      | "iron chain"    | 140
  horsehair    | :cord      | "horsehair"     | 2
  linen        | :cord      | "linen twine"   | 1
  log          | :weight    | "driftwood log" | 60
  pot          | :weight    | "clay pot"      | 90
  stones       | :weight    | "river stones"  | 120
  anvil        | :weight    | "anvil"         | 200
  honey        | :bait      | "honeycomb"     | 4
  herring      | :bait      | "herring"       | 15
  apple        | :bait      | "apple"         | 30
  gold         | :bait      | "gold ring"     | 100
  gate         | :hinge     | "wicker gate"   | 10
  bough        | :hinge     | "bent bough"    | 20
  jaws         | :hinge     | "iron jaws"     | 160
  drawstring   | :hinge     | "drawstring"    | 3
}

pub Part is Json

claim every a: Part {
  every b: Part { a == b or a.minutes_to_burn != b.minutes_to_burn }
}

pub table slips(shape: Shape, part: Part) -> Bool {
  :salmon | :chain or :stones or :drawstring => true
  :seal   | :log or :honey or :bough         => true
  :falcon | :horsehair or :apple or :gate    => true
  :fly    | :chain or :pot or :gold          => true
  :mare   | :log or :herring or :gate        => true
  :hare   | :rope or :gold or :bough         => true
  :adder  | :rope or :stones or :honey       => true
  :crone  | :linen or :anvil or :jaws        => true
  _       | _                                => false
}

// No part is perfect.
claim every part: Part {
  any shape: Shape { slips(shape, part) }
}

pub fn Part.slipped_by(self) -> List<Shape> {
  claim every shape: Shape { result.has(shape) == slips(shape, self) }

  Shape.all.filter(shape => slips(shape, self))
}

pub fn of_kind(parts: [Part], kind: Kind) -> List<Part> { parts.filter(part => part.kind == kind) }
