// Finds the pieces of a mailbox that aren't messages of their own, but are inside an earlier one.
//
// A server should quote a "From " line in a returned message. If it doesn't, the mailbox is split
// there, and a returned bounce would pass for a real one. A missing closing boundary doesn't show
// that by itself, since a bounce that was cut short may be followed by a real one.
//
// There are two signs. A boundary that one piece left open comes again in a later one, which puts
// every piece up to there inside it. Or a piece ends with a returned message's label, which puts
// the next one inside it.
import ./loose_ends { Delimiter, LooseEnds }

// `resumed` has the earlier pieces whose open boundaries come again in this one.
data Piece { ends: LooseEnds, resumed: List<Int> }

// Returns, for each piece in order, the first of the earlier ones that it begins inside.
pub fn find(pieces: [[u8]]) -> List<Int?> {
  // For each piece, the last that's inside it.
  var last_inside = List.filled_by(pieces.size, at => at)
  var openers = Openers {}, previous: Piece? = none
  for at, text in pieces {
    ends = loose_ends.of(text)
    resumed = openers.resume(ends.strays)
    openers.add(at, ends.open_boundaries)

    for earlier in resumed { last_inside[earlier] = at }
    if previous is some(piece) and piece.returns(ends) { last_inside[at - 1] = at }
    previous = Piece { ends, resumed }
  }

  first_around(last_inside)
}

// For each boundary, the pieces that have left it open, in order.
data Openers { by_boundary: Map<List<u8>, List<Int>> = Map() }

fn Openers.add(edit self, piece: Int, boundaries: [List<u8>]) {
  for boundary in boundaries { @by_boundary.get_or_insert(boundary, []).push(piece) }
}

// Returns the pieces that these lines belong to. A line belongs to the latest piece that has its
// boundary open, and may close it.
fn Openers.resume(edit self, strays: [Delimiter]) -> List<Int> {
  var resumed = List<Int>()
  for delimiter in strays {
    edit waiting = @by_boundary.get(delimiter.boundary) else continue
    opener = waiting.last() else continue
    if resumed.last() != opener { resumed.push(opener) }
    if delimiter.is_closing { _ = waiting.pop() }
  }

  resumed
}

// Whether the next piece is a message that this one returns. A plain message may only be quoting
// the label, so something else has to show that the part is real.
fn Piece.returns(self, next: LooseEnds) -> Bool {
  @ends.awaits_returned_message
    and (@ends.may_hold_mail or not @resumed.is_empty() or ends_by_closing(next, @ends.last_name))
}

// Whether the piece's last boundary line closes this boundary, which the piece didn't open.
fn ends_by_closing(ends: LooseEnds, boundary: [u8]) -> Bool {
  not boundary.is_empty()
    and ends.last_name.strip_suffix("--") == boundary
    and ends.strays.last() == Delimiter { boundary, is_closing: true }
}

fn first_around(last_inside: [Int]) -> List<Int?> {
  claim result.size == last_inside.size
  claim every at, found in result { is_first_around(last_inside, at, found) }

  var around = List<Int?>(), first = 0
  for at in 0..last_inside.size {
    invariant every earlier in 0..first { last_inside[earlier] < at }

    first += last_inside[first..at].find_where(last => last >= at) else (at - first)
    around.push(if first < at { first } else { none })
  }

  around
}

// Whether `found` is the first piece that reaches this one, or is none because no piece does.
spec fn is_first_around(last_inside: [Int], at: Int, found: Int?) -> Bool {
  (every earlier in 0..(found else at) { last_inside[earlier] < at })
    and if found is some(first) { 0 <= first < at <= last_inside[first] }
}
