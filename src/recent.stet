// The latest ring of each timer, for waiters whose daemon has died. By the time that one gets
// through to the next daemon, its timer may have rung and then been snoozed, replaced or forgotten.
import bytes { Bytes }
import ./dial { Now }
import ./timer { Ring, Ticket, TimerId }

// A waiter reconnects at once unless it's stopped. Every save writes these rings, so they can't
// stay for good.
const kept_for = 10m

pub type RecentRings { latest: Map<TimerId, Kept> = Map() }

data Kept { ring: Ring, since: Moment }

pub RecentRings is Bytes

pub fn RecentRings.new() -> RecentRings { RecentRings {} }

pub fn RecentRings.add(edit self, rings: [Ring], now: Now) {
  @latest.retain((_, kept) => now.steady - kept.since <= kept_for)
  for ring in rings { @latest[ring.timer.id()] = Kept { ring, since: now.steady } }
}

pub fn RecentRings.ring_for(self, ticket: Ticket) -> Ring? {
  kept = try @latest.get(ticket.timer_id)
  kept.ring.timer.ring_for(ticket)
}
