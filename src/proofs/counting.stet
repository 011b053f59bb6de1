// The lemmas behind the claims in tally.stet.
part of counting

pub proof fn days_grow(events: [Event], next: Event, kind: Kind) {
  claim days_in(events + [next], kind)
    == days_in(events, kind) + Int(
      next.kind == kind
        and not any event in events { event.kind == kind and day_of(event) == day_of(next) }
    )

  count_differs_at(
    calendar(),
    day_of(next) + 719_528,
    day => any event in events + [next] { event.kind == kind and day_of(event) == day },
    day => any event in events { event.kind == kind and day_of(event) == day },
  )
}

proof fn days_agree(open: [Event], events: [Event], address: Str, kind: Kind, since: Date?) {
  require every event in open {
    events.has(event) and is_counted(event, events, address, since)
  }

  require every event in events {
    if is_counted(event, events, address, since) { open.has(event) }
  }

  claim days_in(open, kind) == day_count(events, address, kind, since)
}

pub proof fn hard_days_are_dead_days(events: [Event], address: Str, since: Date?) {
  claim day_count(events, address, :hard, since) <= dead_days(events, address)
}

pub proof fn same_events_same_days(a: [Event], b: [Event], address: Str, kind: Kind, since: Date?) {
  require are_among(a, b), are_among(b, a)
  claim day_count(a, address, kind, since) == day_count(b, address, kind, since)
}

// A delivery from before `since` could only cancel what's ignored anyway.
pub proof fn history_is_enough(line: Standing, history: [Event], events: [Event], since: Date?) {
  require every event in history {
    events.has(event) and event.subscriber == line.address and is_recent(event, since)
  }

  require every event in events {
    if event.subscriber == line.address and is_recent(event, since) { history.has(event) }
  }

  require are_days_in(line.days, open_in(history))
  claim has_right_days(line, events, since)

  prove every kind: Kind {
    days_in(open_in(history), kind) == day_count(events, line.address, kind, since)
  } by {
    days_agree(open_in(history), events, line.address, kind, since)
  }
}
