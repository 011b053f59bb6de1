// The lemmas behind the claims in reports.stet.
part of grouping

pub proof fn records_join(
  a: [Recipient],
  a_groups: [List<Field>],
  b: [Recipient],
  b_groups: [List<Field>],
) {
  require are_records_of(a, a_groups), are_records_of(b, b_groups)
  claim are_records_of(a + b, a_groups + b_groups)
}

proof fn failure_is_in_group(group: [Field], record: Recipient) {
  require is_record_of(record, group), record.outcome == :failed
  claim says_failed(group, record)
}

proof fn filter_keeps_addresses(block: [Field]) {
  claim repeats_address(block.filter(field => is_about_recipient(field))) == repeats_address(block)
}

proof fn filter_keeps_delays(block: [Field], record: Recipient) {
  require says_failed(block.filter(field => is_about_recipient(field)), record)
  claim says_failed(block, record)
}

proof fn failure_is_in_block(block: [Field], group: List<Field>, record: Recipient) {
  require groups_in(block).has(group), says_failed(group, record)
  claim shows_failure(block, record)

  fields = block.filter(field => is_about_recipient(field))
  filter_keeps_addresses(block)
  if is_one_recipient(fields) {
    filter_keeps_delays(block, record)
  } else {
    prove any field in group { field.name == "action" }
    prove not is_unclear(fields)
    prove repeats_address(block) and sections(fields).has(group)
  }
}

proof fn failure_is_in_blocks(blocks: [Block], group: List<Field>, record: Recipient) {
  require groups_in_all(blocks).has(group), says_failed(group, record)
  claim any block in blocks { shows_failure(block, record) }

  if blocks.first_where(block => groups_in(block).has(group)) is some(block) {
    failure_is_in_block(block, group, record)
  }
}

pub proof fn failures_are_shown(records: [Recipient], blocks: [Block]) {
  require are_records_of(records, groups_in_all(blocks))
  claim every record in records {
    if record.outcome == :failed {
      any block in blocks { shows_failure(block, record) }
    }
  }

  named = groups_in_all(blocks).filter(group => has_address(group))
  prove every at in 0..records.size {
    if records[at].outcome == :failed {
      any block in blocks { shows_failure(block, records[at]) }
    }
  } by {
    failure_is_in_group(named[at], records[at])
    failure_is_in_blocks(blocks, named[at], records[at])
  }
}
