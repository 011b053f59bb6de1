// What a tally counts, for the claims in tally.stet. Nothing here may call the code that it judges,
// or a slip there would change the claims too.
part proofs/counting

import time { Date }
import ./kinds { Kind }
import ./tally { Days, Event, Standing }

// Every day from the year 0 to 9999, as a count from 1970.
pub spec fn calendar() -> [Int] { range_list(-719_528, 2_932_897) }

pub spec fn day_of(event: Event) -> Int { time.date(event.sent_at).day_number() }

pub spec fn is_recent(event: Event, since: Date?) -> Bool {
  since is not some(first) or day_of(event) >= first.day_number()
}

pub spec fn is_canceled(event: Event, events: [Event]) -> Bool {
  any other in events {
    other.subscriber == event.subscriber
      and other.kind == :delivered
      and other.sent_at >= event.sent_at
  }
}

pub spec fn is_counted(event: Event, events: [Event], address: Str, since: Date?) -> Bool {
  event.subscriber == address and is_recent(event, since) and not is_canceled(event, events)
}

pub spec fn day_count(events: [Event], address: Str, kind: Kind, since: Date?) -> Int {
  calendar().count(day => any event in events {
    event.kind == kind and day_of(event) == day and is_counted(event, events, address, since)
  })
}

pub spec fn has_right_days(line: Standing, events: [Event], since: Date?) -> Bool {
  line.days.hard == day_count(events, line.address, :hard, since)
    and line.days.soft == day_count(events, line.address, :soft, since)
    and line.days.unclear == day_count(events, line.address, :unclear, since)
    and line.days.blocked == day_count(events, line.address, :blocked, since)
    and line.days.delayed == day_count(events, line.address, :delayed, since)
}

pub spec fn has_right_advice(line: Standing, drop_after: Int) -> Bool {
  (line.advice == :drop) == (line.days.hard >= drop_after)
    and (line.advice == :keep) == (line.days.hard + line.days.soft + line.days.unclear == 0)
}

// The days on which this address had a hard failure that's later than each delivery to it.
pub spec fn dead_days(events: [Event], address: Str) -> Int {
  calendar().count(day => any failure in events {
    failure.subscriber == address
      and failure.kind == :hard
      and day_of(failure) == day
      and every other in events {
        if other.subscriber == address and other.kind == :delivered {
          other.sent_at < failure.sent_at
        }
      }
  })
}

// Whether each of these events is among the others too, though perhaps from another file.
pub spec fn are_among(events: [Event], others: [Event]) -> Bool {
  every event in events {
    any other in others {
      other.subscriber == event.subscriber
        and other.kind == event.kind
        and other.sent_at == event.sent_at
    }
  }
}

// The different days that these events have of this kind.
pub spec fn days_in(events: [Event], kind: Kind) -> Int {
  calendar().count(day => any event in events { event.kind == kind and day_of(event) == day })
}

pub spec fn are_days_in(days: Days, events: [Event]) -> Bool {
  days.hard == days_in(events, :hard)
    and days.soft == days_in(events, :soft)
    and days.unclear == days_in(events, :unclear)
    and days.blocked == days_in(events, :blocked)
    and days.delayed == days_in(events, :delayed)
}

// The events of one subscriber that are later than each delivery.
pub spec fn open_in(history: [Event]) -> [Event] {
  history.filter(event => every other in history {
    other.kind != :delivered or other.sent_at < event.sent_at
  })
}
