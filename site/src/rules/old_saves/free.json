{"seed": 999999, "moves": [
  {"imagine": {"cord": "rope", "weight": "log", "bait": "herring", "hinge": "drawstring"}},
  {"flee": "hare"},
  "make_camp",
  {"imagine": {"cord": "chain", "weight": "pot", "bait": "herring", "hinge": "bough"}},
  {"imagine": {"cord": "horsehair", "weight": "anvil", "bait": "honey", "hinge": "jaws"}},
  {"flee": "crone"},
  "make_camp",
  {"imagine": {"cord": "linen", "weight": "anvil", "bait": "apple", "hinge": "jaws"}},
  {"imagine": {"cord": "rope", "weight": "anvil", "bait": "gold", "hinge": "jaws"}},
  {"flee": "fly"},
  "make_camp",
  {"imagine": {"cord": "linen", "weight": "log", "bait": "apple", "hinge": "jaws"}},
  {"imagine": {"cord": "linen", "weight": "log", "bait": "apple", "hinge": "drawstring"}},
  {"imagine": {"cord": "chain", "weight": "log", "bait": "gold", "hinge": "jaws"}},
  {"flee": "fly"},
  "make_camp",
  {"imagine": {"cord": "horsehair", "weight": "log", "bait": "honey", "hinge": "gate"}},
  {"flee": "falcon"},
  "make_camp",
  {"imagine": {"cord": "chain", "weight": "anvil", "bait": "honey", "hinge": "bough"}},
  {"imagine": {"cord": "horsehair", "weight": "anvil", "bait": "gold", "hinge": "gate"}},
  {"flee": "salmon"},
  "make_camp",
  {"imagine": {"cord": "rope", "weight": "anvil", "bait": "honey", "hinge": "bough"}},
  {"flee": "crone"},
  "make_camp",
  {"imagine": {"cord": "chain", "weight": "log", "bait": "herring", "hinge": "bough"}},
  {"imagine": {"cord": "linen", "weight": "log", "bait": "honey", "hinge": "gate"}},
  {"imagine": {"cord": "linen", "weight": "log", "bait": "herring", "hinge": "bough"}},
  {"flee": "fly"},
  "make_camp",
  {"imagine": {"cord": "linen", "weight": "stones", "bait": "gold", "hinge": "drawstring"}},
  {"imagine": {"cord": "rope", "weight": "pot", "bait": "honey", "hinge": "gate"}},
  {"flee": "seal"}
]}
