// Ready-made plans, and a way of making up new ones.
import random
import ./chords { Chord }
import ./leaps { Leap, Places }
import ./links
import ./names { familiar_shapes, is_named }
import ./plan { Plan }
import ./trips { Trip }

pub table Tour | title: Str          | summary: Str                              | link: Str {
  thirds       | "Falling thirds"    | "All 24 major 7 and minor 7 chords"       | "0.4.7.11-RJ.PM.JR.MP"
  stairs       | "Up the stairs"     | "Three children climb by whole steps"     | "0.4.7-MP.PM.JM.JP"
  cloud        | "Cloud walk"        | "Sevenths and suspensions, drifting down" | "9.0.4.7-PM.RJ.MP.JR"
  lanterns     | "Lantern parade"    | "Five children, who meet and part"        | "0.4.7.11.2-MP.PT.TJ.JR.TR.RJ"
  attic        | "The attic"         | "A diminished chord, with no way out"     | "0.3.6.9-MR.RP.PJ.JP"
  long_way     | "The long way home" | "Seven leaps unfold into 560"             | "0.2.4.7.9-MR.MT.RJ.JP.PT.TM.TP"
}

pub fn Tour.plan(self) -> Plan {
  links.read_plan(@link) else panic("a tour's link can't be read")
}

// Most orders soon wander into clusters, so this makes up several and keeps the most tuneful.
pub fn surprise(child_count: Int, seed: Int) -> Plan {
  var dice = random.new(u64.wrap(seed))
  shapes = familiar_shapes.filter(shape => shape.intervals.size == child_count)
  root = dice.below(leaps.pitch_count)
  start = Places(shapes[dice.below(shapes.size)].intervals.map(step => leaps.wrap(root + step)))
  candidates =
    List.filled_by(40, _ => Plan { start, order: shuffled_order(edit dice, child_count) })
  candidates.max_by(tunefulness) else panic("there are no candidates")
}

// Each child leaps once, over anyone else.
fn shuffled_order(edit dice: random.Rng, child_count: Int) -> List<Leap> {
  var order = List.filled_by(child_count, leaper => {
    Leap { leaper, over: (leaper + 1 + dice.below(child_count - 1)) % child_count }
  })

  dice.shuffle(edit order)
  order
}

// How many different chords with a name there are in the first four rounds.
fn tunefulness(plan: Plan) -> Int {
  chords = Trip.along(plan.start, plan.order.repeat(4)).stops.map(places => Chord.of(places))
  Set.of(chords.filter(is_named)).size
}
