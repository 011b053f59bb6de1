// Splits a mailbox (mbox) file into its messages.
//
// extra/mbox isn't used, since it has other rules for which "From " lines begin a message.
import ./enclosures

// `name` is what records and problems call it. `enclosed_in` names an earlier message that it seems
// to be part of, as the mail that a bounce returns is.
pub data Message { name: Text, mail: [u8], enclosed_in: Text? = none }

// Whether a "From " line that follows an empty line begins at this offset.
spec fn is_separated(file: [u8], at: Int) -> Bool {
  0 <= at < file.size
    and file[at..].starts_with("From ")
    and (file[..at].ends_with("\n\n") or file[..at].ends_with("\n\r\n"))
}

// Whether these are the file's start, the start of each further message in order, and its end.
spec fn are_edges_of(edges: [Int], file: [u8]) -> Bool {
  edges.size >= 2
    and edges[0] == 0
    and edges[edges.size - 1] == file.size
    and (every edge in edges { 0 <= edge <= file.size })
    and (every at in 1..edges.size { edges[at - 1] < edges[at] })
    and every at in 1..file.size { edges.has(at) == is_separated(file, at) }
}

// Whether the mail is all of the piece, apart from an empty line at its end.
spec fn is_mail_in(mail: [u8], piece: [u8]) -> Bool {
  if piece.ends_with("\n\n") { return mail + "\n".bytes == piece }
  if piece.ends_with("\n\r\n") { mail + "\r\n".bytes == piece } else { mail == piece }
}

pub fn messages_in(name: Str, file: [u8]) -> List<Message> {
  // Each of a mailbox's messages comes out once, in order and as written. Any other file is one.
  claim if file.starts_with("From ") {
    are_edges_of(edges_of(file), file)
      and result.size == edges_of(file).size - 1
      and every at, message in result {
        is_mail_in(message.mail, file[edges_of(file)[at]..edges_of(file)[at + 1]])
      }
  } else {
    result.size == 1 and result[0].mail == file
  }

  claim if result.size == 1 { result[0].name == name and result[0].enclosed_in is none }

  if not file.starts_with("From ") { return [Message { name, mail: file }] }

  edges = edges_of(file)
  if edges.size == 2 { return [Message { name, mail: without_separator(file) }] }

  pieces = List.filled_by(edges.size - 1, at => file[edges[at]..edges[at + 1]])
  around = enclosures.find(pieces)
  List.filled_by(pieces.size, at => Message {
    name: "{name}#{at + 1}",
    mail: without_separator(pieces[at]),
    enclosed_in: around[at].map(first => "{name}#{first + 1}"),
  })
}

fn edges_of(mailbox: [u8]) -> List<Int> {
  claim if mailbox.size > 0 { are_edges_of(result, mailbox) }

  var edges: List<Int> = [0], searched = 0
  while next_from_line(mailbox, searched) is some(start) {
    invariant edges.size > 0 and edges[0] == 0 and every edge in edges { 0 <= edge <= searched }
    invariant every at in 1..=searched { edges.has(at) == is_separated(mailbox, at) }

    before = mailbox[..start]
    if before.ends_with("\n\n") or before.ends_with("\n\r\n") { edges.push(start) }
    searched = start
  }

  edges.push(mailbox.size)
  edges
}

// Finds the first line that starts with "From " and begins later than `after`.
fn next_from_line(mailbox: [u8], after: Int) -> Int? {
  require 0 <= after <= mailbox.size
  claim if result is some(start) {
    after < start < mailbox.size and mailbox[start..].starts_with("From ")
  }

  claim every at in after + 1..(result else mailbox.size) { not is_separated(mailbox, at) } by {
    prove if is_separated(mailbox, at) { appears_at(mailbox[after..], "\nFrom ", at - 1 - after) }
  }

  after + (try mailbox[after..].find_bytes("\nFrom ")) + 1
}

fn without_separator(piece: [u8]) -> [u8] {
  claim is_mail_in(result, piece)

  if piece.ends_with("\n\n") { return piece[..piece.size - 1] }
  if piece.ends_with("\n\r\n") { piece[..piece.size - 2] } else { piece }
}
