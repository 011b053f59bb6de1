// The lemmas behind the claims in reports.stet.
part of grouping

pub proof fn records_join(
  a: [Recipient],
  a_groups: [List<Field>],
  b: [Recipient],
  b_groups: [List<Field>],
) {
  require are_records_of(a, a_groups), are_records_of(b, b_groups)
  claim are_records_of(a + b, a_groups + b_groups)
}

proof fn failure_is_in_group(group: [Field], record: Recipient) {
  require is_record_of(record, group), record.outcome == :failed
  claim says_failed(group, record)
}

proof fn filter_keeps_addresses(block: [Field]) {
  claim repeats_address(block.filter(field => is_about_recipient(field))) == repeats_address(block)
}

proof fn filter_keeps_delays(block: [Field], record: Recipient) {
  require says_failed(block.filter(field => is_about_recipient(field)), record)
  claim says_failed(block, record)
}

proof fn failure_is_in_block(block: [Field], group: List<Field>, record: Recipient) {
  require groups_in(block).has(group), says_failed(group, record)
  claim shows_failure(block, record)

  fields = block.filter(field => is_about_recipient(field))
  filter_keeps_addresses(block)
  if is_one_recipient(fields) {
    filter_keeps_delays(block, record)
  } else {
    prove any field in group { field.name == "action" }
    prove not is_inseparable(fields)
    prove repeats_address(block) and sections(fields).has(group)
  }
}

proof fn failure_is_in_blocks(blocks: [Block], group: List<Field>, record: Recipient) {
  require groups_in_all(blocks).has(group), says_failed(group, record)
  claim any block in blocks { shows_failure(block, record) }

  if blocks.first_where(block => groups_in(block).has(group)) is some(block) {
    failure_is_in_block(block, group, record)
  }
}

pub proof fn failures_are_shown(records: [Recipient], blocks: [Block]) {
  require are_records_of(records, groups_in_all(blocks))
  claim every record in records {
    if record.outcome == :failed {
      any block in blocks { shows_failure(block, record) }
    }
  }

  named = groups_in_all(blocks).filter(group => has_address(group))
  prove every at in 0..records.size {
    if records[at].outcome == :failed {
      any block in blocks { shows_failure(block, records[at]) }
    }
  } by {
    failure_is_in_group(named[at], records[at])
    failure_is_in_blocks(blocks, named[at], records[at])
  }
}

proof fn address_is_in_group(block: [Field], field: Field) {
  require is_readable(block), block.has(field), is_address_field(field)
  claim any group in groups_in(block) { group.has(field) and times(group, field.name) == 1 }

  fields = block.filter(each => is_about_recipient(each))
  prove fields.has(field)
  prove times(fields, field.name) > 0
  if is_one_recipient(fields) {
    // A lone recipient's group is all of their fields.
    prove groups_in(block)[0] == fields
  } else if is_inseparable(fields) {
    prove groups_in(block).has([field])
  } else if sections(fields).first_where(section => section.has(field)) is some(section) {
    prove not repeats_field(section)
    prove times(section, field.name) == 1
  }
}

proof fn group_has_address(group: [Field], field: Field) {
  require names_someone(field), group.has(field), times(group, field.name) == 1
  claim has_address(group)
}

proof fn address_is_in_record(group: [Field], field: Field, record: Recipient) {
  require names_someone(field), group.has(field), times(group, field.name) == 1
  require is_record_of(record, group)
  claim has_address_of(record, field)

  prove group.find_where(each => each.name == field.name) is some(at) and group[at] == field
}

proof fn field_is_covered(records: [Recipient], blocks: [Block], block: Block, field: Field) {
  require are_records_of(records, groups_in_all(blocks)), blocks.has(block)
  require is_readable(block), block.has(field), names_someone(field)
  claim any record in records { has_address_of(record, field) }

  address_is_in_group(block, field)
  named = groups_in_all(blocks).filter(group => has_address(group))
  if groups_in(block).first_where(group => group.has(field) and times(group, field.name) == 1)
      is some(group) {
    group_has_address(group, field)
    prove named.has(group)
    if named.find(group) is some(at) { address_is_in_record(named[at], field, records[at]) }
  }
}

pub proof fn readable_blocks_are_covered(records: [Recipient], blocks: [Block]) {
  require are_records_of(records, groups_in_all(blocks))
  claim every block in blocks {
    if is_readable(block) { is_covered(block, records) }
  }

  prove every block in blocks {
    if is_readable(block) { is_covered(block, records) }
  } by {
    prove every field in block {
      if names_someone(field) {
        any record in records { has_address_of(record, field) }
      }
    } by {
      field_is_covered(records, blocks, block, field)
    }
  }
}

pub proof fn warnings_are_ignored(a: [Recipient], b: [Recipient], groups: [List<Field>]) {
  require are_records_of(a, groups), differ_only_in_warnings(a, b)
  claim are_records_of(b, groups)
}
