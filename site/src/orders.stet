// The orders that the kitchen has yet to hear. One may wait some steps, and none overtakes it.
import ./rules/shift { Order }

data Pending { order: Order, steps_to_wait: Size }

pub type Orders { queue: List<Pending> = [] }

pub fn Orders.new() -> Orders { Orders {} }

pub fn Orders.add(edit self, order: Order, steps_to_wait: Size) {
  @queue.push(Pending { order, steps_to_wait })
}

// Those that the next step hears.
pub fn Orders.next(edit self) -> List<Order> {
  var due = List<Order>()
  while @queue.first()?.steps_to_wait == 0 { due.push(@queue.remove(0).order) }
  for edit pending in @queue {
    if pending.steps_to_wait > 0 { pending.steps_to_wait -= 1 }
  }

  due
}
