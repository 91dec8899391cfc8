{"seed": 392, "moves": [
  {"imagine": {"cord": "rope", "weight": "stones", "bait": "apple", "hinge": "gate"}},
  {"flee": "falcon"},
  "make_camp",
  {"imagine": {"cord": "linen", "weight": "anvil", "bait": "herring", "hinge": "gate"}},
  {"imagine": {"cord": "linen", "weight": "anvil", "bait": "herring", "hinge": "jaws"}},
  {"imagine": {"cord": "horsehair", "weight": "anvil", "bait": "herring", "hinge": "jaws"}},
  {"flee": "himself"},
  "make_camp",
  {"imagine": {"cord": "linen", "weight": "log", "bait": "herring", "hinge": "bough"}},
  {"imagine": {"cord": "linen", "weight": "log", "bait": "herring", "hinge": "jaws"}},
  {"imagine": {"cord": "linen", "weight": "pot", "bait": "herring", "hinge": "bough"}},
  {"flee": "hare"},
  "make_camp",
  {"imagine": {"cord": "horsehair", "weight": "anvil", "bait": "honey", "hinge": "gate"}},
  {"flee": "seal"},
  "make_camp",
  {"imagine": {"cord": "chain", "weight": "stones", "bait": "honey", "hinge": "drawstring"}},
  {"imagine": {"cord": "linen", "weight": "pot", "bait": "apple", "hinge": "drawstring"}},
  {"imagine": {"cord": "chain", "weight": "stones", "bait": "apple", "hinge": "bough"}},
  {"flee": "adder"}
]}
