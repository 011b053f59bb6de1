// Reads the text of a message/delivery-status part (RFC 3464, section 2).
import json { Json }
import ./fields { Block, Field, server_name, value_of }
import ./grouping { are_records_of, is_readable }
import ./recipients { Recipient, Warning }
import ./syntax { ends_report }

// The fields that are about the whole message (section 2.2).
pub data Summary {
  reporting_mta: Text?,
  dsn_gateway: Text?,
  received_from_mta: Text?,
  original_envelope_id: Text?,
  arrival_date: Text?,
}

pub Summary is Json { writes_null = true }

// The reasons why a report's records may not be all that it was meant to say.
pub table Problem  | message: Str {
  no_recipients    | "the report names no recipient"
  no_address       | "the report has a recipient's fields with no address, which were skipped"
  unclear_original | "an Original-Recipient was skipped, and may be someone who has no record"
  hidden_recipient | "the report has a recipient inside another field, who was skipped"
  stray_text       | "the report has text that's in no field, which was skipped"
  runs_on          | "the report runs on into another part, and was read only that far"
  cut_short        | "the message ends inside its report, so recipients may be missing"
  more_reports     | "the message has another report, which may be a returned one and wasn't read"
  more_mail        | "the file may hold more than one message, and only the first was read"
  after_closing    | "a recipient comes after the bounce's closing boundary, and wasn't read"
}

pub data Report { summary: Summary, recipients: List<Recipient>, problems: List<Problem> }

// `is_cut_short` means that the bounce ended before the report's part did.
pub fn parse(text: Str, is_cut_short: Bool = false) -> Report {
  spec source = syntax.report_lines(text, is_cut_short)
  spec blocks = fields.blocks(source)
  claim syntax.are_blocks_of(blocks, source)
  claim are_records_of(result.recipients, grouping.groups_in_all(blocks))

  // Nobody is dropped from a list unless the report's text says that their mail failed.
  claim every record in result.recipients {
    if record.outcome == :failed {
      any block in blocks { grouping.shows_failure(block, record) }
    }
  } by {
    grouping.failures_are_shown(result.recipients, blocks)
  }

  claim result.problems.is_empty()
    == (not is_cut_short
      and source.size == text.lines().size
      and result.recipients.size > 0
      and every block in blocks { is_readable(block) })

  // Nobody goes missing in silence.
  claim if result.problems.is_empty() {
    every block in blocks { grouping.is_covered(block, result.recipients) }
  } by {
    grouping.readable_blocks_are_covered(result.recipients, blocks)
  }

  var lines = text.lines()

  // Half a line could hold half an address, or 5.1.1 in place of 5.1.10.
  if is_cut_short and not text.ends_with("\n") { _ = lines.pop() }

  own = own_lines(lines)
  prove own == source
  var report = parse_lines(own)
  spec unmarked = report.recipients
  if own.size < lines.size {
    report.note_early_end(:runs_on)
  } else if is_cut_short {
    report.note_early_end(:cut_short)
  }

  proof grouping.warnings_are_ignored(unmarked, report.recipients, grouping.groups_in_all(blocks))
  prove are_records_of(report.recipients, grouping.groups_in_all(blocks))
  report
}

// If the boundary after a report is damaged or missing, the report's part takes in the returned
// message. This returns the lines before that.
fn own_lines(lines: [Str]) -> [Str] {
  claim result.size <= lines.size and result == lines[..result.size]
  claim every line in result { not ends_report(line) }
  claim result.size == lines.size or ends_report(lines[result.size])

  lines[..lines.find_where(line => begins_other_part(line)) else lines.size]
}

// Whether this is a boundary line, or a field that belongs to the header of a part or of a mail.
fn begins_other_part(line: Str) -> Bool {
  claim result == ends_report(line)

  line.starts_with("--")
    or (fields.field_on(line) is some(field) and field.name is "content-type" | "from" | "received")
}

// Whether this line begins one of RFC 3464's fields.
pub fn begins_report_field(line: Str) -> Bool {
  field = fields.field_on(line) else return false
  fields.is_in_rfc_3464(field)
}

fn Report.note_early_end(edit self, problem: Problem) {
  claim @problems.size > 0
  claim grouping.differ_only_in_warnings(old @recipients, @recipients)

  @problems.push(problem)
  if edit @recipients.last() is some(last) { last.warnings.push(:may_be_incomplete) }
}

fn parse_lines(lines: [Str]) -> Report {
  claim are_records_of(result.recipients, grouping.groups_in_all(fields.blocks(lines)))
  claim result.problems.is_empty()
    == (result.recipients.size > 0 and every block in fields.blocks(lines) { is_readable(block) })

  blocks = fields.blocks(lines)
  var report = Report { summary: summarize(blocks.first() else []), recipients: [], problems: [] }

  // The first block is searched too, since some servers leave out the summary, or the blank line
  // after it.
  for at, block in blocks {
    invariant are_records_of(report.recipients, grouping.groups_in_all(blocks[..at]))

    invariant report.problems.is_empty() == every done in blocks[..at] { is_readable(done) }

    spec before = report.recipients
    report.add_block(block)
    proof grouping.records_join(
      before,
      grouping.groups_in_all(blocks[..at]),
      report.recipients[before.size..],
      grouping.groups_in(block),
    )
  }

  if report.recipients.is_empty() { report.problems.push(:no_recipients) }

  report
}

fn summarize(block: [Field]) -> Summary {
  Summary {
    reporting_mta: server_name(block, "reporting-mta"),
    dsn_gateway: server_name(block, "dsn-gateway"),
    received_from_mta: server_name(block, "received-from-mta"),
    original_envelope_id: value_of(block, "original-envelope-id"),
    arrival_date: value_of(block, "arrival-date"),
  }
}

// Whether the only change to the records is that these groups' were added.
spec fn adds_records(before: Report, after: Report, groups: [List<Field>]) -> Bool {
  before.recipients.size <= after.recipients.size
    and after.recipients[..before.recipients.size] == before.recipients
    and are_records_of(after.recipients[before.recipients.size..], groups)
}

fn Report.add_block(edit self, block: [Field]) {
  claim adds_records(old self, self, grouping.groups_in(block))
  claim @problems.is_empty() == ((old @problems).is_empty() and is_readable(block))

  if block.any(field => field.name.is_empty()) { @problems.push_unique(:stray_text) }
  if block.any(field => recipients.hides_recipient(field)) {
    @problems.push_unique(:hidden_recipient)
  }

  known = block.filter(field => recipients.is_recipient_field(field))

  // This step keeps the proof quick.
  prove identical(known, block.filter(field => grouping.is_about_recipient(field)))
  if known.is_empty() { return }

  is_several = names_several(known)
  if not is_several and not may_name_two(known) { return @add_recipient(known, none) }

  if is_several and separate(known) is some(groups) {
    // These are the groups that the claims speak of.
    prove groups == grouping.groups_in(block)
    spec had_none = @problems.is_empty()
    for at, group in groups {
      invariant @problems.is_empty()
        == (had_none and every done in groups[..at] { recipients.has_address(done) })
      invariant adds_records(old self, self, groups[..at])

      @add_recipient(group, :run_together)
    }
  } else {
    @add_addresses_alone(known)
  }
}

// Keeps just who the recipients are, so that each one's outcome is unknown.
fn Report.add_addresses_alone(edit self, block: [Field]) {
  spec name = if grouping.times(block, "final-recipient") > 0 {
    "final-recipient"
  } else {
    "original-recipient"
  }

  claim adds_records(old self, self, grouping.each_alone(block, name))
  claim @problems.is_empty()
    == ((old @problems).is_empty()
      and not grouping.has_both_addresses(block)
      and every group in grouping.each_alone(block, name) { recipients.has_address(group) })

  has_final = block.any(field => field.name == "final-recipient")
  for at, field in block {
    invariant adds_records(old self, self, grouping.each_alone(block[..at], name))
    invariant @problems.is_empty()
      == ((old @problems).is_empty()
        and not (has_final and grouping.times(block[..at], "original-recipient") > 0)
        and every group in grouping.each_alone(block[..at], name) { recipients.has_address(group) })

    if has_final and field.name == "original-recipient" {
      @problems.push_unique(:unclear_original)
    } else if is_address(field) {
      @add_recipient([field], :run_together)
    }
  }
}

fn Report.add_recipient(edit self, group: [Field], warning: Warning?) {
  claim @problems.is_empty() == ((old @problems).is_empty() and recipients.has_address(group))
  claim if recipients.has_address(group) {
    @recipients.size == (old @recipients).size + 1
      and @recipients[..@recipients.size - 1] == old @recipients
      and recipients.is_record_of(@recipients[@recipients.size - 1], group)
  } else {
    @recipients == old @recipients
  }

  var recipient = recipients.from_fields(group) else {
    @problems.push_unique(:no_address)
    return
  }

  if warning is some(flaw) { recipient.warnings.push(flaw) }
  @recipients.push(recipient)
}

fn is_address(field: Field) -> Bool { field.name is "final-recipient" | "original-recipient" }

fn names_several(block: [Field]) -> Bool {
  claim result == grouping.repeats_address(block)

  recipients.has_repeated_field(block.filter(field => is_address(field)))
}

// Whether an Original-Recipient and a Final-Recipient may be two people, with an action each. They
// aren't separated, since they may also be one person whose "failed" is followed by "delayed".
fn may_name_two(block: [Field]) -> Bool {
  claim result == grouping.has_action_for_each(block)

  last = block.find_last_where(field => is_address(field)) else return false
  block[..last].any(field => is_address(field))
    and block[..last].any(field => field.name == "action")
    and block.count(field => field.name == "action") > 1
}

// Separates recipients who have no blank line between them. Returns none unless each has their
// address first, an action and no field twice, and begins with a field that the one above already
// has, since a field could otherwise be a neighbor's.
fn separate(block: [Field]) -> List<Block>? {
  proved require block.size > 0
  claim (result is not none) == grouping.is_separable(block)
  claim if result is some(groups) { groups == grouping.sections(block) }

  var groups = List<Block>()
  for at, field in block {
    invariant groups == grouping.sections(block[..at])
    invariant at == 0 or grouping.is_address_field(block[0])

    if is_address(field) and (at == 0 or not is_address(block[at - 1])) { groups.push([]) }
    edit group = groups.last() else return none
    group.push(field)
  }

  is_clear = groups.all(group => {
    group.any(field => field.name == "action") and not recipients.has_repeated_field(group)
  })

  if not is_clear { return none }

  for at in 1..groups.size {
    if not groups[at - 1].any(field => field.name == groups[at][0].name) { return none }
  }

  groups
}
