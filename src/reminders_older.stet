// What's kept for the reminders that earlier releases saved. Without those, an `Identity` would be
// just an id, and the rest of this file could go.
part of reminders

// What a letter knows its reminder by.
pub type Identity = id(Text) | older(queued_at: Moment)

// Before reminders had ids, both a reminder and its letter were saved without one, which now reads
// as empty. One change saved the two, so they have the same time.
fn Identity.new(id: Str, queued_at: Moment) -> Identity {
  if id.is_empty() { :older(queued_at) } else { :id(id) }
}

// Earlier releases gave a letter up without marking its reminder. The queue keeps those letters.
fn mark_older_failures() {
  stuck = store.read_state(database.jobs(), all => all.stuck(Letters {}, most: Int.max_value()))
  for job in stuck.filter(it => it.is_given_up) {
    wanted = Identity(job.value.reminder_id, job.added_at)
    database.change(rules.no_caller(), (db, _) => mark_failed(edit db, job.value.worker_id, wanted))
  }
}
