// What the player decides: where the children start, and the order of leaps that they repeat.
import ./leaps { Child, Leap, Pitch, Places, fewest_children, most_children }

// Twelve leaps already make journeys of nearly a thousand chords.
pub const longest_order = 12

pub data Plan { start: Places, order: List<Leap> }
  where order.size <= longest_order and order.all(leap => leap.fits(start.size))

pub fn Plan.has_room(self) -> Bool { @order.size < longest_order }

pub fn Plan.with_start(self, child: Child, pitch: Pitch) -> Plan {
  require child < @start.size
  claim result.start == @start[..child] + [pitch] + @start[child + 1..] and result.order == @order

  var start = @start
  start[child] = pitch
  Plan { ..self, start }
}

pub fn Plan.with_leap(take self, leap: Leap) -> Plan {
  require @has_room() and leap.fits(@start.size)
  claim result.start == old @start and result.order == old @order + [leap]

  Plan { ..self, order: @order + [leap] }
}

pub fn Plan.without_leap(self, position: Size) -> Plan {
  require position < @order.size
  claim result.start == @start and result.order.size == @order.size - 1
  claim every at, leap in result.order {
    leap == @order[if at < position { at } else { at + 1 }]
  }

  Plan { ..self, order: @order[..position] + @order[position + 1..] }
}

pub fn Plan.with_leap_moved(self, from: Size, to: Size) -> Plan {
  require from < @order.size and to < @order.size
  claim result.start == @start and result.order[to] == @order[from]

  // The other leaps keep their order.
  claim result.order[..to] + result.order[to + 1..] == @order[..from] + @order[from + 1..]

  var order = @order
  order.insert(to, order.remove(from))
  Plan { ..self, order }
}

// A newcomer starts on the first free pitch round the circle of fifths from the last child.
pub fn Plan.with_another_child(self) -> Plan {
  require @start.size < most_children
  claim result.start[..@start.size] == @start and result.order == @order
  claim result.start.size == @start.size + 1 and not @start.has(result.start[@start.size])

  var pitch = @start[@start.size - 1]
  while @start.has(pitch) { pitch = leaps.wrap(pitch + 7) }
  Plan { ..self, start: @start + [pitch] }
}

// The last child goes home, and every leap that they were part of goes too.
pub fn Plan.without_last_child(self) -> Plan {
  require @start.size > fewest_children
  claim result.start == @start[..@start.size - 1]
  claim result.order
    == @order.filter(leap => leap.leaper != @start.size - 1 and leap.over != @start.size - 1)

  staying = @start.size - 1
  Plan { start: @start[..staying], order: @order.filter(leap => leap.fits(staying)) }
}
