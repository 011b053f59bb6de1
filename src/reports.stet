// Reads the text of a message/delivery-status part (RFC 3464, section 2).
import json { Json }
import ./fields { Field, server_name, value_of }
import ./recipients { Recipient }

// The fields that are about the whole message (section 2.2).
pub data Summary {
  reporting_mta: Text?,
  dsn_gateway: Text?,
  received_from_mta: Text?,
  original_envelope_id: Text?,
  arrival_date: Text?,
}

pub Summary is Json { writes_null = true }

// The reasons why a report's records may not be all that it was meant to say.
pub table Problem | message: Str {
  no_recipients   | "the report names no recipient"
  no_address      | "the report has a recipient's fields with no address, which were skipped"
}

pub data Report { summary: Summary, recipients: List<Recipient>, problems: List<Problem> }

pub fn parse(text: Str) -> Report {
  blocks = fields.blocks(text.lines())
  var report = Report { summary: summarize(blocks.first() else []), recipients: [], problems: [] }

  // The first block is searched too, since some servers leave out the summary, or the blank line
  // after it.
  for block in blocks { report.add_block(block) }
  if report.recipients.is_empty() { report.problems.push(:no_recipients) }

  report
}

fn summarize(block: [Field]) -> Summary {
  Summary {
    reporting_mta: server_name(block, "reporting-mta"),
    dsn_gateway: server_name(block, "dsn-gateway"),
    received_from_mta: server_name(block, "received-from-mta"),
    original_envelope_id: value_of(block, "original-envelope-id"),
    arrival_date: value_of(block, "arrival-date"),
  }
}

fn Report.add_block(edit self, block: [Field]) {
  known = block.filter(field => recipients.is_recipient_field(field))
  if known.is_empty() { return }

  recipient = recipients.from_fields(known) else {
    @problems.push_unique(:no_address)
    return
  }

  @recipients.push(recipient)
}
