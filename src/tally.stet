// Adds up the records of many bounces, and advises who to drop.
import json { Json }
import time { Date }
import ./counting { has_right_advice, has_right_days, is_recent }
import ./kinds { Kind }
import ./recipients { Recipient }

// All that a tally keeps of one record.
pub data Event {
  subscriber: Text,
  kind: Kind,
  sent_at: Moment,
  file: Text,
  code: Text?,
  explanation: Text?,
}

pub type DropAfter = Int where it >= 1, "has to be 1 or more"
pub const usual_drop_after: DropAfter = 2

pub type Advice = drop | watch | keep
pub data Days { hard: Int, soft: Int, unclear: Int, blocked: Int, delayed: Int }
pub data Evidence { file: Text, day: Date, status: Text?, explanation: Text? }

// One line of a tally.
pub data Standing { address: Text, advice: Advice, days: Days, evidence: Evidence? }

Evidence is Json { writes_null = true }
pub Standing is Json { writes_null = true }

// Returns none for a record that's ignored.
pub fn event_of(record: Recipient, file: Str, sent_at: Moment) -> Event? {
  claim result?.kind == kinds.kind_of(record)
  claim if result is some(event) {
    event.sent_at == sent_at
      and event.subscriber == (record.original_address else record.address).lower_ascii()
  }

  Event {
    subscriber: (record.original_address else record.address).lower_ascii(),
    kind: try kinds.kind_of(record),
    sent_at,
    file,
    code: kinds.code_of(record),
    explanation: record.explanation,
  }
}

fn Event.day(self) -> Date { time.date(@sent_at) }

// `events` are in the order that they were read.
pub fn standings(events: [Event], drop_after: DropAfter, since: Date?) -> List<Standing> {
  claim every line in result {
    has_right_days(line, events, since) and has_right_advice(line, drop_after)
  }

  // There's one line for each subscriber who has a recent record, in order, and no other.
  claim every event in events {
    if is_recent(event, since) {
      any line in result { line.address == event.subscriber }
    }
  }

  claim every line in result {
    any event in events { event.subscriber == line.address and is_recent(event, since) }
  }

  claim every at in 1..result.size { result[at - 1].address < result[at].address }

  // Nobody is dropped on fewer days of their own hard failures since their last delivery.
  claim every line in result {
    if line.advice == :drop { counting.dead_days(events, line.address) >= drop_after }
  }

  recent = events.filter(event => since is not some(first) or event.day() >= first)
  histories = recent.group_by(event => event.subscriber)
  addresses = subscribers_in(recent)
  lines = addresses.map(address => standing_of(address, histories[address], drop_after))
  prove lines.size == addresses.size and every at, line in lines { line.address == addresses[at] }
  prove every line in lines { has_right_days(line, events, since) } by {
    prove histories.has(line.address)
    prove histories[line.address] == recent.filter(event => event.subscriber == line.address)
    counting.history_is_enough(line, histories[line.address], events, since)
  }

  prove every line in lines { line.days.hard <= counting.dead_days(events, line.address) } by {
    counting.hard_days_are_dead_days(events, line.address, since)
  }

  lines
}

// Reading a bounce twice, or the bounces in another order, changes nobody's days or advice.
pub proof fn order_and_repeats_are_ignored(
  a: [Event],
  b: [Event],
  drop_after: DropAfter,
  since: Date?,
) {
  require counting.are_among(a, b), counting.are_among(b, a)
  claim every line in standings(a, drop_after, since) {
    any other in standings(b, drop_after, since) {
      other.address == line.address and other.days == line.days and other.advice == line.advice
    }
  } by {
    prove any other in standings(b, drop_after, since) { other.address == line.address }
    prove every kind: Kind {
      counting.day_count(a, line.address, kind, since)
        == counting.day_count(b, line.address, kind, since)
    } by {
      counting.same_events_same_days(a, b, line.address, kind, since)
    }
  }
}

fn subscribers_in(events: [Event]) -> List<Text> {
  claim every event in events { result.has(event.subscriber) }
  claim every address in result {
    any event in events { event.subscriber == address }
  }

  claim every at in 1..result.size { result[at - 1] < result[at] }

  var addresses = events.map(event => event.subscriber)
  addresses.sort()
  addresses.dedup()
  addresses
}

fn standing_of(address: Str, history: [Event], drop_after: DropAfter) -> Standing {
  claim result.address == address and has_right_advice(result, drop_after)
  claim counting.are_days_in(result.days, counting.open_in(history))

  open = uncanceled(history)
  days = Days {
    hard: count_days(open, :hard),
    soft: count_days(open, :soft),
    unclear: count_days(open, :unclear),
    blocked: count_days(open, :blocked),
    delayed: count_days(open, :delayed),
  }

  Standing { address, advice: advise(days, drop_after), days, evidence: evidence_in(open) }
}

// A delivery cancels everything up to its own time, itself included.
fn uncanceled(history: [Event]) -> List<Event> {
  claim result == counting.open_in(history)

  deliveries = history.filter(event => event.kind == :delivered)
  last = deliveries.max_by(event => event.sent_at) else return history
  history.filter(event => event.sent_at > last.sent_at)
}

fn count_days(events: [Event], kind: Kind) -> Int {
  claim result == counting.days_in(events, kind)

  var days = Set<Int>()
  for at, event in events {
    invariant days.size == counting.days_in(events[..at], kind)
    invariant every day: Int {
      days.has(day)
        == any done in events[..at] { done.kind == kind and counting.day_of(done) == day }
    }

    proof counting.days_grow(events[..at], event, kind)
    if event.kind == kind { days.add(event.day().day_number()) }
  }

  days.size
}

fn advise(days: Days, drop_after: DropAfter) -> Advice {
  if days.hard >= drop_after { return :drop }
  if days.hard > 0 or days.soft > 0 or days.unclear > 0 { :watch } else { :keep }
}

fn evidence_in(events: [Event]) -> Evidence? {
  for kind in [Kind.hard, :soft, :unclear, :blocked, :delayed] {
    of_kind = events.filter(event => event.kind == kind)

    // Of several with the same time, this takes the first.
    latest = of_kind.max_by(event => event.sent_at) else continue
    return Evidence {
      file: latest.file,
      day: latest.day(),
      status: latest.code,
      explanation: latest.explanation,
    }
  }

  none
}
