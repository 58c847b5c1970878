// The real objects that travelers leave, and what he learns from each.
import ./bundle { Subject }

pub data Keepsake { giver: Text, object: Text, lesson: Text }

fn gift(giver: Str, object: Str, lesson: Str) -> Keepsake { Keepsake { giver, object, lesson } }

pub table keepsake_for(subject: Subject) -> Keepsake {
  :place(:sea)      => gift("A shell carver", "a wave carved in blue stone", "The sea curls over at the top. Nobody could plant anything in it.")
  :place(:forest)   => gift("A healer", "a palm seedling", "The forest is that seedling grown up, over and over, with shade beneath.")
  :place(:desert)   => gift("A salt trader", "a heap of sand", "The desert is what the wind made of his heap of sand, only more so.")
  :place(:cusco)    => gift("A mason", "a clay model of a gateway", "Cusco has doors that lean inward, and stones that fit like teeth.")
  :good(:fish)      => gift("A fisherman's widow", "a dried fish", "No legs at all, and no neck. He admires how they manage.")
  :good(:raft)      => gift("A pilot", "a toy raft", "Logs, a mast and a sail. The wind does the running, which seems like cheating.")
  :good(:crab)      => gift("A pilgrim", "a crab's shell", "It's even less likely than what he had thought of.")
  :good(:monkey)    => gift("A coca picker", "an orphaned monkey", "The rope is part of the animal. It has already stolen his spoon.")
  :good(:jaguar)    => gift("A hunter", "a carved jaguar", "Long, low and quiet. He's glad that the pass is too cold for them.")
  :good(:macaw)     => gift("A feather worker", "an elderly macaw", "It's red all by itself, and mostly tail. It has learned to do the trumpet.")
  :good(:cotton)    => gift("A spinner", "a sprig of cotton", "Little clouds on a twig. So other people grow them too.")
  :good(:pineapple) => gift("A porter", "a bruised pineapple", "Scales below and spears above. He can't bring himself to eat it.")
  :good(:chili)     => gift("A cook", "a red chili", "It's smooth, curved and cool to hold. He was right about the fire.")
  :good(:lord)      => gift("An inspector", "a small gold lord", "Only a man, with earrings. He looks as if his feet hurt too.")
  :good(:litter)    => gift("A retired bearer", "a toy litter", "It's a roof, a seat and two poles. The legs are other people's.")
  :good(:cup)       => gift("A goldsmith", "a dented gold cup", "There's no sun in it until he holds it up at dawn.")
}
