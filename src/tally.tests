import random

// There are few people, days and times, so that records often share them. The first two days are
// before 1970, where a moment's number is negative.
table Person | address: Str {
  ann        | "ann@x.org"
  accented   | "é@x.org"
  ann_lee    | "ann.lee@x.org"
}

table Second | of_day: Int {
  first      | 0
  middle     | 43_200
  last       | 86_399
}

type Day = Int where 0 <= it <= 3
type Threshold = Int where 1 <= it <= 3
data Sample { person: Person, kind: Kind, day: Day, second: Second }

const dates: List<Text> = ["1969-12-30", "1969-12-31", "1970-01-01", "1970-01-02"]

fn date_of(day: Day) -> Date { Date.parse(dates[day]) else panic("each of these is a date") }

fn Sample.seconds(self) -> Int { (@day - 2) * 86_400 + @second.of_day }

fn events_of(samples: [Sample]) -> List<Event> {
  List.filled_by(samples.size, at => Event {
    subscriber: samples[at].person.address,
    kind: samples[at].kind,
    sent_at: Moment.from_seconds(samples[at].seconds()),
    file: "file {at}",
    code: "code {at}",
    explanation: "explanation {at}",
  })
}

// The ticket's rules for one person, as plainly as they can be put.
fn model(samples: [Sample], person: Person, drop_after: Int, since: Int) -> Standing? {
  own = List
    .filled_by(samples.size, at => at)
    .filter(at => samples[at].person == person and samples[at].day >= since)
  if own.is_empty() { return none }

  open = own.filter(at => not own.any(other => {
    samples[other].kind == :delivered and samples[other].seconds() >= samples[at].seconds()
  }))

  var counts = List<Int>(), evidence: Evidence? = none
  for kind in [Kind.hard, :soft, :unclear, :blocked, :delayed] {
    found = open.filter(at => samples[at].kind == kind)
    counts.push([0, 1, 2, 3].count(day => found.any(at => samples[at].day == day)))
    for at in found {
      if evidence is none
          and found.all(other => samples[other].seconds() <= samples[at].seconds()) {
        day = date_of(samples[at].day)
        evidence = Evidence {
          file: "file {at}",
          day,
          status: "code {at}",
          explanation: "explanation {at}",
        }
      }
    }
  }

  [hard, soft, unclear, blocked, delayed] = counts else panic("there are five kinds")
  advice: Advice = if hard >= drop_after {
    :drop
  } else if hard + soft + unclear > 0 {
    :watch
  } else {
    :keep
  }

  days = Days { hard, soft, unclear, blocked, delayed }
  Standing { address: person.address, advice, days, evidence }
}

test "a tally agrees with a plain model" (samples: List<Sample>, since: Day?) {
  drop_after = each(1, 2, 3)
  expected = [Person.ann_lee, :ann, :accented].filter_map(
    person => model(samples, person, drop_after, since else 0)
  )
  expect standings(events_of(samples), drop_after, since.map(day => date_of(day))) == expected
}

test "every history of three records agrees with the model" {
  var choices = List<Sample>()
  for kind in Kind.all {
    for (day, second) in [(1, Second.first), (1, :last), (2, :first)] {
      choices.push(Sample { person: :ann, kind, day, second })
    }
  }

  for a in choices {
    for b in choices {
      for c in choices {
        expect standings(events_of([a, b, c]), 2, none).first() == model([a, b, c], :ann, 2, 0)
      }
    }
  }
}

test "repeats and order change nobody's days or advice" (
  samples: List<Sample>,
  drop_after: Threshold,
  seed: u64,
) {
  events = events_of(samples)
  var rng = random.new(seed), mixed = copy events
  for event in events { mixed.grow_by(rng.below(3), event) }
  rng.shuffle(edit mixed)
  expect verdicts(mixed, drop_after) == verdicts(events, drop_after)
}

fn verdicts(events: [Event], drop_after: DropAfter) -> List<(Text, Advice, Days)> {
  standings(events, drop_after, none).map(line => (line.address, line.advice, line.days))
}

test "no number of other records, or of other people's, gets someone dropped" (
  others: List<Sample>,
) {
  one_hard = Sample { person: :ann, kind: :hard, day: 3, second: :last }
  samples = others.filter(sample => sample.person != :ann or sample.kind != :hard) + [one_hard]
  for line in standings(events_of(samples), 2, none) {
    expect line.address != "ann@x.org" or line.advice != :drop
  }
}
