// What a walk has been asked to find, and what it works out about that before it starts. None of it
// changes afterward, so several walks can share one query.
import ./budget { Meter }
import ./database { Branch, Database, Event, Tallies }
import ./meaning { is_barred, is_projection_of, is_wanted }
import ./options { Options }
import ./tails { UsableCounts, are_right }

pub data Query {
  database: Database,
  options: Options,
  // This is none unless the options can need a pattern to grow by more than one event.
  usable: UsableCounts?,
  // For routes, the branch of each frequent event. Every goal's leads start with one of these.
  first_leads: List<Branch> = [],
}

// Returns a query that has no `first_leads` yet.
pub fn Query.new(
  take database: Database,
  options: Options,
  edit tallies: Tallies,
  edit meter: Meter,
) -> Query {
  claim result.database == old database and result.options == options
  claim if (old tallies).is_blank() { tallies.is_blank() and result.is_valid() }

  usable = if options.min_length > 2 or (options.closed_only and options.max_length is not none) {
    some(
      UsableCounts.after(database, database.whole(), options.min_support, edit tallies, edit meter)
    )
  } else {
    none
  }

  Query { database, options, usable }
}

pub spec fn Query.is_valid(self) -> Bool {
  are_right(@database, @usable, @options.min_support)
    and every lead in @first_leads { is_projection_of(@database, [lead.event], lead.projection) }
}

pub spec fn Query.wants(self, pattern: [Event]) -> Bool { is_wanted(@database, @options, pattern) }

// Whether a branch is right for a prefix of a pattern, frequent, short enough and not barred.
pub spec fn Query.is_extension(self, pattern: [Event], prefix_length: Int, branch: Branch) -> Bool {
  if @options.max_length is some(limit) and prefix_length >= limit { return false }
  0 <= prefix_length <= pattern.size
    and (prefix_length == 0 or not is_barred(@database, branch.event))
    and branch.projection.count >= @options.min_support
    and is_projection_of(@database, pattern[..prefix_length] + [branch.event], branch.projection)
}

pub spec fn Query.are_extensions(self, pattern: [Event], branches: [Branch]) -> Bool {
  every branch in branches { @is_extension(pattern, pattern.size, branch) }
}
