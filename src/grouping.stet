// Whose each field is, for the claims in reports.stet. Nothing here may call the code that it
// judges, or a slip there would change the claims too.
part proofs/grouping

import ./fields { Block, Field }
import ./outcomes { mentions_delay, says_only }
import ./recipients { Recipient, has_address, is_record_of }

pub spec fn is_address_field(field: Field) -> Bool {
  field.name == "final-recipient" or field.name == "original-recipient"
}

pub spec fn is_about_recipient(field: Field) -> Bool {
  is_address_field(field)
    or field.name is "action" | "status" | "remote-mta" | "diagnostic-code"
    or field.name is "last-attempt-date" | "final-log-id" | "will-retry-until"
}

pub spec fn times(fields: [Field], name: Str) -> Int { fields.count(field => field.name == name) }

pub spec fn repeats_address(fields: [Field]) -> Bool {
  times(fields, "final-recipient") > 1 or times(fields, "original-recipient") > 1
}

// Whether there are two actions, and an address comes after both an action and another address.
pub spec fn has_action_for_each(fields: [Field]) -> Bool {
  times(fields, "action") > 1 and any at, field in fields {
    is_address_field(field)
      and fields[..at].any(earlier => is_address_field(earlier))
      and fields[..at].any(earlier => earlier.name == "action")
  }
}

// The fields, cut ahead of each address that follows another kind of field.
pub spec fn sections(fields: [Field]) -> List<List<Field>> {
  claim (result.size == 0) == (fields.size == 0)
  claim result.flat_map(section => section) == fields
  claim every field in fields {
    any section in result { section.has(field) }
  }

  last = fields.last() else return []
  earlier = fields[..fields.size - 1]
  before = sections(earlier)
  if earlier.size == 0
      or (is_address_field(last) and not is_address_field(earlier[earlier.size - 1])) {
    return before + [[last]]
  }

  before[..before.size - 1] + [before[before.size - 1] + [last]]
}

pub spec fn repeats_field(fields: [Field]) -> Bool {
  any field in fields { is_about_recipient(field) and times(fields, field.name) > 1 }
}

spec fn is_clear(section: [Field]) -> Bool {
  times(section, "action") > 0 and not repeats_field(section)
}

// Whether the section's first field can't be the last of the recipient above, who has one already.
spec fn begins_afresh(above: [Field], section: [Field]) -> Bool {
  section.size > 0 and times(above, section[0].name) > 0
}

pub spec fn is_separable(fields: [Field]) -> Bool {
  all = sections(fields)
  fields.size > 0
    and is_address_field(fields[0])
    and (every section in all { is_clear(section) })
    and every at in 1..all.size { begins_afresh(all[at - 1], all[at]) }
}

pub spec fn is_one_recipient(fields: [Field]) -> Bool {
  not repeats_address(fields) and not has_action_for_each(fields)
}

// Whether the fields may be several people's, and there's no telling whose each one is.
pub spec fn is_inseparable(fields: [Field]) -> Bool {
  not is_one_recipient(fields) and not (repeats_address(fields) and is_separable(fields))
}

// Each field with this name, in a group by itself.
pub spec fn each_alone(fields: [Field], name: Str) -> List<List<Field>> {
  claim every group in result { group.size == 1 and group[0].name == name }
  claim every field in fields {
    if field.name == name { result.has([field]) }
  }

  last = fields.last() else return []
  each_alone(fields[..fields.size - 1], name) + if last.name == name { [[last]] } else { [] }
}

// The fields of each recipient in a block.
pub spec fn groups_in(block: [Field]) -> List<List<Field>> {
  fields = block.filter(field => is_about_recipient(field))
  if fields.size == 0 { return [] }
  if is_one_recipient(fields) { return [fields] }
  if not is_inseparable(fields) { return sections(fields) }

  has_final = times(fields, "final-recipient") > 0
  each_alone(fields, if has_final { "final-recipient" } else { "original-recipient" })
}

pub spec fn groups_in_all(blocks: [Block]) -> List<List<Field>> {
  opaque

  claim every group in result {
    any block in blocks { groups_in(block).has(group) }
  }

  claim every block in blocks {
    every group in groups_in(block) { result.has(group) }
  }

  last = blocks.last() else return []
  groups_in_all(blocks[..blocks.size - 1]) + groups_in(last)
}

// Whether there's one record for each group that has an address, in order, and no other.
pub spec fn are_records_of(records: [Recipient], groups: [List<Field>]) -> Bool {
  opaque
  named = groups.filter(group => has_address(group))
  records.size == named.size
    and every at in 0..records.size { is_record_of(records[at], named[at]) }
}

// Whether the record's address is given among these fields, and they say that mail failed and
// nothing about a delay.
spec fn says_failed(fields: [Field], record: Recipient) -> Bool {
  (any field in fields { gives_address(field, record) })
    and says_only(fields, "failed")
    and not mentions_delay(fields)
}

spec fn gives_address(field: Field, record: Recipient) -> Bool {
  is_address_field(field) and recipients.parse_address(field.value)?.text == record.address
}

// Whether the block is reason enough to drop this recipient from a list. Only a second address of
// the same kind can make any of it somebody else's.
pub spec fn shows_failure(block: [Field], record: Recipient) -> Bool {
  opaque
  says_failed(block, record)
    or (repeats_address(block)
      and any section in sections(block.filter(field => is_about_recipient(field))) {
        says_failed(section, record)
      })
}

pub spec fn has_both_addresses(fields: [Field]) -> Bool {
  times(fields, "final-recipient") > 0 and times(fields, "original-recipient") > 0
}

// Whether there's nothing in the block to complain of.
pub spec fn is_readable(block: [Field]) -> Bool {
  opaque
  fields = block.filter(field => is_about_recipient(field))
  (every field in block { field.name != "" and not recipients.hides_recipient(field) })
    and (every group in groups_in(block) { has_address(group) })
    and not (is_inseparable(fields) and has_both_addresses(fields))
}

// Whether the record has this field's address, in the place for its kind.
spec fn has_address_of(record: Recipient, field: Field) -> Bool {
  kept = if field.name == "final-recipient" {
    some(record.address)
  } else {
    record.original_address
  }

  kept == recipients.parse_address(field.value)?.text
}

spec fn names_someone(field: Field) -> Bool {
  is_address_field(field) and recipients.parse_address(field.value) is not none
}

// Whether everyone whom the block names is in a record.
pub spec fn is_covered(block: [Field], records: [Recipient]) -> Bool {
  opaque
  every field in block {
    if names_someone(field) {
      any record in records { has_address_of(record, field) }
    }
  }
}

pub spec fn differ_only_in_warnings(a: [Recipient], b: [Recipient]) -> Bool {
  a.size == b.size
    and every at in 0..a.size { b[at] == Recipient { ..a[at], warnings: b[at].warnings } }
}
