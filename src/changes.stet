// One-off changes to a worker's rotation, such as days held over by weather, or a vacation.
import calls
import server/backend { Now, Staff, User }
import ../share/days
import ../share/schedule { Change }
import ../share/wording
import ./access
import ./state { State }

const max_days = 366

export mutation add(staff: Staff, edit db: State, now: Now, id: Text, change: Change) {
  var worker = access.crew_member(db, User.of_staff(staff), id)
  span = change.span()
  if span.last < span.first {
    fail calls.invalid("This is before the first day.", field: "last")
  }

  if span.last < days.today(now) { fail calls.invalid("Those days have passed.", field: "last") }
  if span.size() > max_days {
    fail calls.invalid("For more than a year, change their rotation instead.", field: "last")
  }

  if worker.changes.first_where(other => other.span().overlaps(span)) is some(other) {
    fail calls.invalid("That overlaps the change for {wording.span(other.span())}.")
  }

  worker.changes.push(change)
  worker.changes.sort_by(it => it.first)
  db.workers.put(id, worker)
}

// A change is never edited, so the whole of it says which one was meant.
export mutation remove(staff: Staff, edit db: State, id: Text, change: Change) {
  var worker = access.crew_member(db, User.of_staff(staff), id)
  worker.changes.retain(other => other != change)
  db.workers.put(id, worker)
}
