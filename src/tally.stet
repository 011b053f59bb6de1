// Adds up the records of many bounces, and advises who to drop.
import json { Json }
import time { Date }
import ./kinds { Kind }
import ./recipients { Recipient }

// All that a tally keeps of one record.
pub data Event {
  subscriber: Text,
  kind: Kind,
  sent_at: Moment,
  file: Text,
  code: Text?,
  explanation: Text?,
}

pub type DropAfter = Int where it >= 1, "has to be 1 or more"
pub const usual_drop_after: DropAfter = 2

pub type Advice = drop | watch | keep
pub data Days { hard: Int, soft: Int, unclear: Int, blocked: Int, delayed: Int }
pub data Evidence { file: Text, day: Date, status: Text?, explanation: Text? }

// One line of a tally.
pub data Standing { address: Text, advice: Advice, days: Days, evidence: Evidence? }

Evidence is Json { writes_null = true }
pub Standing is Json { writes_null = true }

// Returns none for a record that's ignored.
pub fn event_of(record: Recipient, file: Str, sent_at: Moment) -> Event? {
  Event {
    subscriber: (record.original_address else record.address).lower_ascii(),
    kind: try kinds.kind_of(record),
    sent_at,
    file,
    code: kinds.code_of(record),
    explanation: record.explanation,
  }
}

fn Event.day(self) -> Date { time.date(@sent_at) }

// `events` are in the order that they were read.
pub fn standings(events: [Event], drop_after: DropAfter, since: Date?) -> List<Standing> {
  recent = events.filter(event => since is not some(first) or event.day() >= first)
  histories = recent.group_by(event => event.subscriber)
  histories.keys().sorted().map(address => standing_of(address, histories[address], drop_after))
}

fn standing_of(address: Str, history: [Event], drop_after: DropAfter) -> Standing {
  open = uncanceled(history)
  days = Days {
    hard: count_days(open, :hard),
    soft: count_days(open, :soft),
    unclear: count_days(open, :unclear),
    blocked: count_days(open, :blocked),
    delayed: count_days(open, :delayed),
  }

  Standing { address, advice: advise(days, drop_after), days, evidence: evidence_in(open) }
}

// A delivery cancels everything up to its own time, itself included.
fn uncanceled(history: [Event]) -> List<Event> {
  deliveries = history.filter(event => event.kind == :delivered)
  last = deliveries.max_by(event => event.sent_at) else return history
  history.filter(event => event.sent_at > last.sent_at)
}

fn count_days(events: [Event], kind: Kind) -> Int {
  var days = Set<Int>()
  for event in events {
    if event.kind == kind { days.add(event.day().day_number()) }
  }

  days.size
}

fn advise(days: Days, drop_after: DropAfter) -> Advice {
  if days.hard >= drop_after { return :drop }
  if days.hard > 0 or days.soft > 0 or days.unclear > 0 { :watch } else { :keep }
}

fn evidence_in(events: [Event]) -> Evidence? {
  for kind in [Kind.hard, :soft, :unclear, :blocked, :delayed] {
    of_kind = events.filter(event => event.kind == kind)

    // Of several with the same time, this takes the first.
    latest = of_kind.max_by(event => event.sent_at) else continue
    return Evidence {
      file: latest.file,
      day: latest.day(),
      status: latest.code,
      explanation: latest.explanation,
    }
  }

  none
}
