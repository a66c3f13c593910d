import ./options { Gap }

fn budget_for(max_gap: Gap?) -> CatalogBudget {
  CatalogBudget.new(Database.new([[0, 1, 2], [2, 1]], 3, max_gap))
}

test "a catalog is due once the searches have cost several readings of the input" {
  var budget = budget_for(1)
  budget.searches.add_reads(79)
  expect budget.reads_for_catalog() is none
  budget.searches.add_reads(1)
  expect budget.reads_for_catalog() == 40
}

test "no catalog is ever due without a gap limit" {
  var budget = budget_for(none)
  budget.searches.add_reads(1_000_000)
  expect budget.reads_for_catalog() is none
}

test "another is due only if the last left patterns out, and the searches have cost much more" {
  is_complete = each(false, true)
  var budget = budget_for(1)
  budget.searches.add_reads(100)
  budget.add_catalog(is_complete)
  budget.searches.add_reads(299)
  expect budget.reads_for_catalog() is none
  budget.searches.add_reads(1)
  expect budget.reads_for_catalog() == if is_complete { none } else { some(200) }
}
