// Days that no search for a hitch gets past, which show that it ends. None of this is ever run.
part of schedule

// This is further from day 0 than any of the spans reaches.
spec fn reach(spans: [Span]) -> Int {
  claim result >= 0 and every span in spans { -result <= span.first and span.last <= result }

  spans.sum(span => max(0, max(-span.first, span.last)))
}

spec fn Schedule.before_all_hitches(self) -> Int {
  claim every day: Int {
    if @is_at_sea(day) { day >= result }
  }

  -reach(@extra_offshore + @cycles.map(cycle => Span { first: cycle.start, last: cycle.start }))
}

// The first day of a cycle that starts well after `day`, and after every one-off change.
spec fn Schedule.later_crew_change(self, day: Int) -> Int {
  claim result > day + 1 and @is_at_sea(result) and not @is_at_sea(result - 1)

  latest = @cycles[@cycles.size - 1]
  settled = max(max(day, latest.start), max(reach(@extra_offshore), reach(@extra_ashore)))
  cycles = settled - latest.start + 1
  latest.start + 7 * latest.weeks.size * cycles
}
