// Where a worker is on each day, and the hitches that those days make up.
part schedule_bounds

import ./days { Day, PlanDate, Span }

pub type Weeks = Int where 1 <= it <= 26, "Enter from 1 to 26 weeks."

// One hitch and the shore leave that follows it.
pub data Turn { weeks_offshore: Weeks, weeks_ashore: Weeks }

pub const max_turns = 4

pub type Turns = List<Turn> where 1 <= it.size <= max_turns, "A rotation has from 1 to 4 hitches."

// The turns repeat from a first day offshore, until another rotation takes over. Most have just
// one.
pub data Rotation { starts_on: PlanDate, turns: Turns }

// A worker's latest rotation is kept apart from the earlier ones, since it's the one that's edited.
pub fn all_rotations(earlier: [Rotation], latest: Rotation) -> List<Rotation> { earlier + [latest] }

pub type Place = offshore | ashore

// Days on which a worker departs from their rotation, such as a relief trip or a vacation.
pub data Change { first: PlanDate, last: PlanDate, place: Place }

pub fn Change.span(self) -> Span {
  Span { first: @first.day_number(), last: @last.day_number() }
}

spec fn weeks_in(turns: [Turn]) -> Int {
  turns.sum(turn => turn.weeks_offshore + turn.weeks_ashore)
}

// Each turn begins when those before it have ended, and begins with its weeks offshore.
spec fn is_week_offshore(turns: [Turn], week: Int) -> Bool {
  any i in 0..turns.size { 0 <= week - weeks_in(turns[..i]) < turns[i].weeks_offshore }
}

spec fn is_moved(changes: [Change], place: Place, day: Int) -> Bool {
  any change in changes {
    change.place == place and change.first.day_number() <= day <= change.last.day_number()
  }
}

spec fn Rotation.is_offshore(self, day: Int) -> Bool {
  days_in = day - @starts_on.day_number()
  days_in >= 0 and is_week_offshore(@turns, days_in / 7 % max(1, weeks_in(@turns)))
}

// Whether what the coordinator entered puts the worker offshore on this day. A rotation counts
// until a later one starts.
pub spec fn is_rostered(rotations: [Rotation], changes: [Change], day: Int) -> Bool {
  is_usual = any i in 0..rotations.size {
    rotations[i].is_offshore(day)
      and every later in i + 1..rotations.size { day < rotations[later].starts_on.day_number() }
  }

  is_moved(changes, :offshore, day) or (is_usual and not is_moved(changes, :ashore, day))
}

// A rotation, laid out week by week. It begins offshore and ends ashore.
type Cycle { start: Day, weeks: List<Place> }
  claim @weeks.size > 0 and @weeks[0] is :offshore and @weeks[@weeks.size - 1] is :ashore

fn Cycle.new(rotation: Rotation) -> Cycle {
  claim result.start == rotation.starts_on.day_number()
  claim every day: Int { result.is_at_sea(day) == rotation.is_offshore(day) }

  Cycle { start: rotation.starts_on.day_number(), weeks: cycle_of(rotation.turns) }
}

spec fn Cycle.is_at_sea(self, day: Int) -> Bool {
  day >= @start and @weeks.get((day - @start) / 7 % max(1, @weeks.size)) == some(:offshore)
}

// The last cycle repeats for good, so the searches below always end.
pub type Schedule {
  cycles: List<Cycle>,  // one for each rotation
  extra_offshore: List<Span>,
  extra_ashore: List<Span>,
}
  claim @cycles.size > 0

pub fn Schedule.new(rotations: [Rotation], changes: [Change]) -> Schedule {
  require rotations.size > 0
  claim result.follows(rotations, changes)

  Schedule {
    cycles: rotations.map(rotation => Cycle(rotation)),
    extra_offshore: changes
      .filter(change => change.place is :offshore)
      .map(change => change.span()),
    extra_ashore: changes.filter(change => change.place is :ashore).map(change => change.span()),
  }
}

fn cycle_of(turns: Turns) -> List<Place> {
  claim result.size == weeks_in(turns) and result.size > 0
  claim result[0] is :offshore and result[result.size - 1] is :ashore
  claim every week in 0..result.size {
    (result[week] is :offshore) == is_week_offshore(turns, week)
  }

  var cycle = List<Place>()
  for done, turn in turns {
    invariant cycle.size == weeks_in(turns[..done])
    invariant if done > 0 {
      cycle.size > 0 and cycle[0] is :offshore and cycle[cycle.size - 1] is :ashore
    }

    // The turns so far are laid out in full, so adding the next can't change their weeks.
    invariant every i in 0..done { weeks_in(turns[..i]) + turns[i].weeks_offshore <= cycle.size }

    cycle.grow_by(turn.weeks_offshore, :offshore)
    cycle.grow_by(turn.weeks_ashore, :ashore)
  }

  cycle
}

pub spec fn Schedule.follows(self, rotations: [Rotation], changes: [Change]) -> Bool {
  every day: Int { @is_at_sea(day) == is_rostered(rotations, changes, day) }
}

// What the claims mean by a day offshore.
pub spec fn Schedule.is_at_sea(self, day: Int) -> Bool {
  is_added = any span in @extra_offshore { span.first <= day <= span.last }
  is_excused = any span in @extra_ashore { span.first <= day <= span.last }
  is_usual = any i in 0..@cycles.size {
    @cycles[i].is_at_sea(day) and every later in i + 1..@cycles.size { day < @cycles[later].start }
  }

  is_added or (is_usual and not is_excused)
}

pub fn Schedule.is_offshore(self, day: Day) -> Bool {
  claim result == @is_at_sea(day)

  if @extra_offshore.any(span => span.has(day)) { return true }
  if @extra_ashore.any(span => span.has(day)) { return false }
  for cycle in reverse @cycles {
    if day >= cycle.start {
      return cycle.weeks[(day - cycle.start) / 7 % cycle.weeks.size] is :offshore
    }
  }

  false
}

pub fn Schedule.is_ashore_for(self, span: Span) -> Bool {
  claim result == every day in span.first..=span.last { not @is_at_sea(day) }

  @first_day_offshore(span) is none
}

pub fn Schedule.first_day_offshore(self, span: Span) -> Day? {
  for day in span.first..=span.last {
    if @is_offshore(day) { return day }
  }

  none
}

pub fn Schedule.last_day_offshore(self, span: Span) -> Day? {
  for day in reverse span.first..=span.last {
    if @is_offshore(day) { return day }
  }

  none
}

// Says that the days of `span` repeat for good.
pub spec fn Schedule.repeats(self, span: Span) -> Bool {
  every day: Int {
    if day >= span.first {
      @is_at_sea(day + span.last - span.first + 1) == @is_at_sea(day)
    }
  }
}

// Returns a whole cycle of the last rotation, no sooner than `from` and after every one-off change.
pub fn Schedule.repeating_cycle(self, from: Day) -> Span {
  claim from <= result.first <= result.last and @repeats(result)
  claim (result.last - result.first + 1) % 7 == 0

  latest = @cycles[@cycles.size - 1]
  var first = max(from, latest.start)
  for span in @extra_offshore { first = max(first, span.last + 1) }
  for span in @extra_ashore { first = max(first, span.last + 1) }
  days.starting(first, 7 * latest.weeks.size)
}

// A hitch is a run of days offshore, with a day ashore at each end.
pub spec fn Schedule.is_hitch(self, span: Span) -> Bool {
  span.first <= span.last
    and (every day in span.first..=span.last { @is_at_sea(day) })
    and not @is_at_sea(span.first - 1)
    and not @is_at_sea(span.last + 1)
}

// Returns the hitch that's under way on `from`, or else the next one.
pub fn Schedule.hitch_from(self, from: Day) -> Span {
  claim @is_hitch(result) and result.last >= from
  claim every day in from..result.first { not @is_at_sea(day) }
  claim terminates

  // Each loop names a day that stops it, so it doesn't just end by overflowing.
  var inside = from
  while not @is_offshore(inside) {
    decreases @later_crew_change(from) - inside

    inside += 1
  }

  var first = inside, last = inside
  while @is_offshore(first - 1) {
    decreases first - @before_all_hitches()

    first -= 1
  }

  while @is_offshore(last + 1) {
    invariant last < @later_crew_change(inside) - 1
    decreases @later_crew_change(inside) - last

    last += 1
  }

  Span { first, last }
}

// The next hitch is the first that starts today or later.
pub spec fn Schedule.is_next_hitch(self, today: Int, span: Span) -> Bool {
  @is_hitch(span)
    and span.first >= today
    and every day in today..span.first { not @is_at_sea(day) or @is_at_sea(day - 1) }
}

pub fn Schedule.next_hitch(self, today: Day) -> Span {
  claim @is_next_hitch(today, result)

  hitch = @hitch_from(today)
  if hitch.first >= today { hitch } else { @hitch_from(hitch.last + 1) }
}

// Returns each hitch that has a day in `window`, in order.
pub fn Schedule.hitches_in(self, window: Span) -> List<Span> {
  claim terminates

  var hitches = List<Span>(), hitch = @hitch_from(window.first)
  while hitch.first <= window.last {
    hitches.push(hitch)
    hitch = @hitch_from(hitch.last + 1)
  }

  hitches
}
