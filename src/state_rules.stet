// What the rules in src/state.stet test. Each compares a table from `before` a change with the same
// table `after` it, and looks at just the rows that differ.
//
// Some of these read any worker's rows, which only `State.rules` may do. So none of them is `pub`.
part of state

type Names = store.Table<Text, UserName>
type Rows<T: store.Row + Copy + Owned> = store.Table<PaperKey, Private<T>>
type Dates = Rows<Declaration>

fn is_coordinator(tx: Tx) -> Bool { tx.role >= Role.coordinator.rank() }

fn is_own(key: PaperKey, tx: Tx) -> Bool { key.0 == tx.user_id }

// ## The two exceptions that several rules make

// A row goes when its certificate is removed, whoever's it is.
fn goes_with_certificate<T>(key: PaperKey, now: Private<T>?, listed: Certificates) -> Bool {
  now is none and not listed.has(key.1)
}

// An Undo puts a coordinator's last send-back on the date that had it before the slip.
fn undo_restores_send_back(was: Declaration?, now: Declaration) -> Bool {
  was?.undo?.was_sent_back == true
    and now.is_sent_back()
    and now.last_decision() == was?.last_decision()
}

// ## The crew

fn are_names_own(before: Names, after: Names, tx: Tx) -> Bool {
  after.all_changes(before, (member_id, _, _) => member_id == tx.user_id)
}

fn is_unchanged<T: store.Row + Copy + Owned + Equal>(
  before: store.Table<Text, T>,
  after: store.Table<Text, T>,
) -> Bool {
  after.all_changes(before, (_, _, _) => false)
}

// ## Declarations

// Only its worker adds, changes or removes a date.
fn are_dates_own(before: Dates, after: Dates, listed: Certificates, tx: Tx) -> Bool {
  after.all_changes(before, (key, was, now) => {
    is_same_date = inside(now)?.expires_on == inside(was)?.expires_on
    is_same_date or is_own(key, tx) or goes_with_certificate(key, now, listed)
  })
}

// A date that's new or changed has no review.
fn are_new_dates_unreviewed(before: Dates, after: Dates) -> Bool {
  after.all_changes(before, (_, was, now) => {
    (previous, some(declared)) = (inside(was), inside(now)) else return true
    is_same_date = previous?.expires_on == declared.expires_on
    is_same_date or declared.review is none or undo_restores_send_back(previous, declared)
  })
}

// A new review is a coordinator's, in their own name, and of someone else's date.
fn are_reviews_fair(before: Dates, after: Dates, tx: Tx) -> Bool {
  after.all_changes(before, (key, was, now) => {
    (previous, some(declared)) = (inside(was), inside(now)) else return true
    review = declared.review else return true
    is_same_review = previous?.review == review
    is_fair = is_coordinator(tx) and review.coordinator_id == tx.user_id and not is_own(key, tx)
    is_same_review or is_fair or (is_own(key, tx) and undo_restores_send_back(previous, declared))
  })
}

// A date that stays the same doesn't go back to having no review.
fn are_reviews_kept(before: Dates, after: Dates, tx: Tx) -> Bool {
  after.all_changes(before, (key, was, now) => {
    (some(previous), some(declared)) = (inside(was), inside(now)) else return true
    is_stripped = previous.review is not none
      and declared.review is none
      and declared.expires_on == previous.expires_on
    asks_for_another_look = is_own(key, tx) and previous.is_sent_back()
    not is_stripped or asks_for_another_look
  })
}

// The last decision on a worker's certificate stays, whatever becomes of its date.
fn are_decisions_kept(before: Dates, after: Dates, listed: Certificates, tx: Tx) -> Bool {
  after.all_changes(before, (key, was, now) => {
    is_same_decision = inside(now)?.last_decision() == inside(was)?.last_decision()
    is_next_decision = is_coordinator(tx) and inside(now)?.review is not none
    is_same_decision or is_next_decision or goes_with_certificate(key, now, listed)
  })
}

// ## Bookings and reminders

fn are_bookings_own(
  before: Rows<Booking>,
  after: Rows<Booking>,
  listed: Certificates,
  tx: Tx,
) -> Bool {
  after.all_changes(before, (key, _, now) => {
    is_own(key, tx) or goes_with_certificate(key, now, listed)
  })
}

// The mail's queue makes its changes in nobody's name, and only marks reminders as failed.
fn are_marked_by_queue(before: Rows<Reminder>, after: Rows<Reminder>, tx: Tx) -> Bool {
  after.all_changes(before, (_, was, now) => {
    tx.user_id == ""
      and inside(was) is some(it)
      and inside(now) == Reminder { ..it, has_failed: true }
  })
}

// ## Invariants

// Each row belongs to the worker in its key.
fn are_owned<T: store.Row + Copy + Owned + Equal>(before: Rows<T>, after: Rows<T>) -> Bool {
  after.all_changes(before, (key, _, now) => now is none or now?.owner == key.0)
}

// Each new row is about a certificate that's listed.
fn are_listed<T: store.Row + Copy + Owned + Equal>(
  before: Rows<T>,
  after: Rows<T>,
  listed: Certificates,
) -> Bool {
  after.all_changes(before, (key, was, _) => was is not none or listed.has(key.1))
}

// A certificate that's removed leaves no row behind.
fn are_removed_whole(before: Certificates, after: State) -> Bool {
  after.certificates.all_changes(before, (id, _, now) => {
    now is not none or not after.has_rows_about(id)
  })
}

fn State.has_rows_about(self, certificate_id: Str) -> Bool {
  @declarations.all().keys().any(key => key.1 == certificate_id)
    or @bookings.all().keys().any(key => key.1 == certificate_id)
    or @reminders.all().keys().any(key => key.1 == certificate_id)
}
