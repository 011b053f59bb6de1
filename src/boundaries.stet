// Fetches the boundary that a header declares.
import extra/mime { Headers }

// A boundary shouldn't end in a space, but one in quotes can, and then it has two forms.
// - `trimmed()` is how extra/mime takes it, and is all that's left of a boundary line without its
//   padding. It's for telling whether two boundaries are the same.
// - `declared` is how its server writes it, as in `boundary="b "` and `--b --`. It's for searching
//   the text of a mail.
pub data Boundary { declared: Text }

pub fn Boundary.trimmed(self) -> Str { @declared.trim_end() }

pub fn declared_in(header: Headers) -> Boundary? {
  Boundary { declared: try header.param_lossy("content-type", "boundary") }
}
