// All that the player has decided, which is what Undo brings back and a link shares.
import ./plan { Plan }
import ./progression { Progression }

pub data Sketch { plan: Plan, progression: Progression = Progression {} }
