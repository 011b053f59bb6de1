// Splits a mailbox (mbox) file into its messages.
//
// extra/mbox isn't used, since it has other rules for which "From " lines begin a message.
import ./enclosures

// `name` is what records and problems call it. `is_enclosed` means that it's really part of an
// earlier message, such as the mail that a bounce returns.
pub data Message { name: Text, mail: [u8], is_enclosed: Bool = false }

// A file that isn't a mailbox is one message.
pub fn messages_in(name: Str, file: [u8]) -> List<Message> {
  if not file.starts_with("From ") { return [Message { name, mail: file }] }

  pieces = split(file)
  if pieces.size == 1 { return [Message { name, mail: without_separator(file) }] }

  enclosed = enclosures.find(pieces)
  List.filled_by(pieces.size, at => Message {
    name: "{name}#{at + 1}",
    mail: without_separator(pieces[at]),
    is_enclosed: enclosed[at],
  })
}

// Each piece has its "From " line, and the empty line that ends it.
fn split(mailbox: [u8]) -> List<[u8]> {
  var pieces = List<[u8]>(), start = 0
  for line_end in mailbox.find_all_bytes("\nFrom ") {
    piece = mailbox[start..line_end + 1]
    if piece.ends_with("\n\n") or piece.ends_with("\n\r\n") {
      pieces.push(piece)
      start = line_end + 1
    }
  }

  pieces.push(mailbox[start..])
  pieces
}

fn without_separator(piece: [u8]) -> [u8] {
  if piece.ends_with("\n\n") { return piece[..piece.size - 1] }
  if piece.ends_with("\n\r\n") { piece[..piece.size - 2] } else { piece }
}
