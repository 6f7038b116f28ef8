part of cap_table

pub proof fn an_owner_has_one_line(table: CapTable, owner: Owner) {
  claim table.shares_of(owner)
    == table.shares.entry_list().sum(line => if line.key == owner { line.value } else { 0 })
}

proof fn names_add_up(table: CapTable, names: [Name]) {
  require names.all_distinct(name => name)
  claim names.sum(name => table.shares_of(:holder(name))) == table.lines_of(names)

  if names.last() is some(last) {
    rest = names[..names.size - 1]
    names_add_up(table, rest)
    an_owner_has_one_line(table, :holder(last))
    prove not rest.has(last)
  }
}
