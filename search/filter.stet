// The closed filter. It judges a pattern by a look in its catalog if it can (catalog.stet), and
// otherwise by a search (closure.stet). The cost of those searches decides when it makes a catalog
// (budget.stet), which is never without a gap limit.
import ./budget { CatalogBudget }
import ./catalog { Catalog }
import ./closure { ClosureCheck }
import ./database { Database, Event, Tallies }
import ./meaning { is_closed, is_projection_of, meets_goals, meets_limits, support }
import ./options { Options }
import ./projection { Projection }
import ./query { Query }
import ./survey { make_catalog }

pub type ClosedFilter { check: ClosureCheck, catalog: Catalog? = none, budget: CatalogBudget }

pub fn ClosedFilter.new(database: Database, options: Options) -> ClosedFilter {
  claim result.is_valid(database, options)

  ClosedFilter { check: ClosureCheck.new(database, options), budget: CatalogBudget.new(database) }
}

// `projection` is the pattern's own, and the pattern has to meet every other option.
pub fn ClosedFilter.is_closed(
  edit self,
  query: Query,
  pattern: [Event],
  projection: Projection,
  edit tallies: Tallies,
) -> Bool {
  spec is_ready = query.is_valid()
    and (old tallies).is_blank()
    and (old self).is_valid(query.database, query.options)
    and is_projection_of(query.database, pattern, projection)
    and meets_limits(query.database, query.options, pattern)
    and meets_goals(query.database, pattern)
  claim if is_ready {
    tallies.is_blank() and @is_valid(query.database, query.options)
  }

  claim if is_ready { result == is_closed(query.database, query.options, pattern) }

  if not query.options.has_room_for(pattern.size + 1) { return true }

  if @budget.reads_for_catalog() is some(max_reads) {
    catalog = make_catalog(query, max_reads, edit tallies)
    @budget.add_catalog(catalog.is_complete())
    @catalog = catalog
  }

  if @look_up(query, pattern, projection.count) is some(answer) { return answer }

  @budget.add_search()
  @check.is_closed(query.database, pattern, projection, edit @budget.searches)
}

// Whether a pattern is closed, or none if there's no catalog or it doesn't soon show that.
fn ClosedFilter.look_up(self, query: Query, pattern: [Event], count: Size) -> Bool? {
  spec is_ready = @is_valid(query.database, query.options)
    and meets_limits(query.database, query.options, pattern)
    and meets_goals(query.database, pattern)
    and count == support(query.database, pattern)
  claim if is_ready and result is some(answer) {
    answer == is_closed(query.database, query.options, pattern)
  }

  catalog = try @catalog
  sequences = @check.sequences_for(proof_only(query.database), pattern)
  max_reads = @budget.reads_for_look()
  catalog.is_closed(query.database, proof_only(query.options), pattern, count, sequences, max_reads)
}

pub spec fn ClosedFilter.is_valid(self, database: Database, options: Options) -> Bool {
  @check.is_valid(database, options)
    and if @catalog is some(catalog) { catalog.is_valid(database, options) } else { true }
}
