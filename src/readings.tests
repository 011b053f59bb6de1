// Lists who a report or a bounce has records for.
import ./bounces
import ./reports { Report }

pub fn addresses_of(report: Report) -> List<Text> {
  report.recipients.map(recipient => recipient.address)
}

// A bounce that's refused has none.
pub fn addresses_in(mail: Str) -> List<Text> {
  found = bounces.read(mail) catch _ { return [] }
  addresses_of(found)
}
