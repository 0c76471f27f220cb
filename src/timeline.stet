// Simulated time, and the events that are on their way to replicas.
import ./block { ReplicaId }
import ./message { Event }

// The deliveries of a broadcast share one event.
pub data Delivery { at: Duration, order: Int, to: ReplicaId, event: Frozen<Event> }

pub type Timeline {
  pub readonly now: Duration = 0s,
  scheduled: Int = 0,
  queue: Heap<Delivery> = Heap(),
}

pub fn Timeline.new() -> Timeline { Timeline {} }

pub fn Timeline.schedule(edit self, delay: Duration, to: ReplicaId, take event: Frozen<Event>) {
  @queue.push(Delivery { at: @now + delay, order: @scheduled, to, event }, is_sooner)
  @scheduled += 1
}

// Moves time on to the next delivery.
pub fn Timeline.next(edit self) -> Delivery? {
  delivery = try @queue.pop(is_sooner)
  @now = delivery.at
  delivery
}

fn is_sooner(a: Delivery, b: Delivery) -> Bool { (a.at, a.order) < (b.at, b.order) }

test "events come in order of time, and ties in the order that they were scheduled" {
  var timeline = Timeline(), seen = List<ReplicaId>()
  for to, delay in [5ms, 1ms, 5ms, 5ms] { timeline.schedule(delay, to, Frozen.of(Event.start)) }
  while timeline.next() is some(delivery) { seen.push(delivery.to) }
  expect seen == [1, 0, 2, 3] and timeline.now == 5ms
}
