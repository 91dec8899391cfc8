// Where each tool came from. A tale mentions only the parts in its tool's recipe, since those are
// all that the trap is sure to have had.
import ../rules/tools { Tool }

pub table origin(tool: Tool) -> Str {
  :basket      => "Sif bent the wicker gate into a bowl, gave it a rope handle, and went for mushrooms. It has been catching small, slow things ever since."
  :swing       => "The rope was left hanging from the bough, and Thor’s daughter sat in it. It is the only trap that children queue for."
  :tongs       => "Thor bound the jaws’ handles with rope, and picked a coal from the fire. Until then, smiths had had very short careers."
  :lasso       => "Freyr threw the rope and its running knot away in disgust, and it landed on a cow. Herdsmen have been trying to do it again ever since."
  :cradle      => "Frigg hung the wicker from the chain to dry, and someone put a baby down in it. It was the first time that anyone in Asgard had slept."
  :scales      => "With a chain at each end, the bough would not hang level until the loads were equal. Tyr called this justice, and the merchants borrowed it."
  :padlock     => "The jaws bit on both ends of the chain, and not even Thor could part them. The key was invented later that day, in a hurry."
  :key_ring    => "Heimdall drew a loop of the chain tight, and hung his keys on it. That is why people now lose them all at once."
  :sieve       => "Kvasir strung the wicker with horsehair, and shook the ashes through it for more clues. Bakers still search their flour for Loki."
  :fiddle      => "The wind sang in the horsehair on the bent bough, and Bragi took it home. It still screams like a trapped thing in a beginner’s hands."
  :shears      => "The jaws snapped on a hank of the horsehair, and cut it clean. Sif, who has views on haircuts, has never allowed them in the house."
  :purse       => "Freyja drew the horsehair shut with the string, and kept her golden tears in it. It was meant for Loki, which is why money slips out so easily."
  :loom        => "The linen tangled in the wicker, over and under, and by evening Frigg had a yard of cloth. People who tell lies are still said to spin and weave them."
  :umbrella    => "It rained, and the gods sheltered under the linen on the bent bough. It is still a trap at heart, and shuts on your fingers when it can."
  :clothes_peg => "The wet linen was hung up to dry, with the jaws to keep it from blowing away. Their small wooden children have hunted shirts ever since."
  :net         => "Ran drew the linen through the water by its string, and it came up full of fish. So every fisherman is Loki’s pupil, and lies about the catch."
  :rolling_pin => "The log rolled over Thor’s lunch, and he found that he preferred it flat. It has kept something of the weapon about it."
  :bell        => "The pot hung upside down with a pebble in it, and rang at every touch. Bells still call people to come and see who has been caught."
  :quern       => "Some barley fell between the stones, and Thor ground his teeth and the stones together. That is where flour comes from."
  :anchor      => "Njord rowed the anvil home on its line, dropped it overboard, and found that he had stopped. He has always said that he meant to."
  :candle      => "A thread was stuck in the honeycomb, and a spark found it. Now anyone can sit up all night, imagining what might go wrong."
  :comb        => "The gulls left nothing of the herring but its bones, and Odin absently ran them through his beard. The smell has since been improved."
  :fork        => "No one dared to take the apple out by hand, so Idunn used a split stick. That is why we still approach dinner as if it might be a trap."
  :mirror      => "Thor hammered the ring flat in his temper, and saw an angry man in it. People look every morning, to see what shape they are in."
}
