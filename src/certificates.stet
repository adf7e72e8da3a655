// The certificates that the crew needs, which coordinators list.
import calls { Edit, Seen }
import unicode
import server/backend { Staff, Tx }
import server/store
import ../share/timetable { PaperworkDays, PublishedDays, Weekday, Weekdays, every_weekday }
import ./access
import ./state { Certificates, CourseDays, Label, PaperKey, Remark, State, Worker }

// What a coordinator sees and sets. It has the same fields as the saved `state.Certificate` today,
// but Stet keeps a saved row out of calls, so that a field that's added to one later isn't sent to
// a browser, or set by one, unasked. `shown` and `stored` list what does go each way.
pub data Certificate {
  name: Label,
  course_days: CourseDays,
  is_for_everyone: Bool = true,
  advice: Remark = "",
  weekdays: Weekdays = every_weekday,
  published: PublishedDays = [],
  paperwork_days: PaperworkDays = 0,
}

pub data Listed { key id: Text, certificate: Certificate }

fn shown(saved: state.Certificate) -> Certificate {
  state.Certificate {
    name,
    course_days,
    is_for_everyone,
    advice,
    weekdays,
    published,
    paperwork_days,
  } = saved

  Certificate { name, course_days, is_for_everyone, advice, weekdays, published, paperwork_days }
}

fn stored(certificate: Certificate) -> state.Certificate {
  Certificate { name, course_days, is_for_everyone, advice, weekdays, published, paperwork_days } =
    certificate
  state.Certificate {
    name,
    course_days,
    is_for_everyone,
    advice,
    weekdays,
    published,
    paperwork_days,
  }
}

pub spec fn is_listed(certificates: Certificates, listed: Listed) -> Bool {
  certificates.row(listed.id) is some(saved)
    and listed.certificate.name == saved.name
    and listed.certificate.course_days == saved.course_days
}

// Returns them in the order of their names.
fn all(certificates: Certificates) -> List<Listed> {
  claim every listed in result { is_listed(certificates, listed) }
  claim every id: Text {
    if certificates.row(id) is not none {
      any listed in result { listed.id == id }
    }
  }

  certificates.all()
    .map(row => Listed { id: row.key(), certificate: shown(row.value()) })
    .sorted_by(listed => unicode.name_key(listed.certificate.name))
}

// This takes just the one table, so that src/privacy.stet can tell that it reads no other.
pub fn needed_by(certificates: Certificates, worker: Worker) -> List<Listed> {
  all(certificates).filter(listed => access.needs(certificates, worker, listed.id))
}

export query list(_: Staff, db: State) -> List<Listed> { all(db.certificates) }

export mutation add(_: Staff, edit db: State, edit tx: Tx, certificate: Certificate) -> Text {
  id = tx.new_id()
  save(edit db, id, tidied(certificate))
  id
}

export mutation update(
  _: Staff,
  edit db: State,
  id: Text,
  change: Edit<Certificate>,
) -> Certificate {
  saved = db.certificates.get(id) else fail calls.not_found("That certificate has been removed.")
  certificate = tidied(change.over(shown(saved)))
  save(edit db, id, certificate)
  certificate
}

// Everything that was saved about it goes too, including for those who have left the crew.
export mutation remove(_: Staff, edit db: State, seen: Seen<Listed>) {
  id = seen.value.id
  saved = db.certificates.get(id) else return
  seen.check_unchanged(Listed { id, certificate: shown(saved) })
  db.certificates.remove(id)
  remove_rows_about(edit db.declarations, id)
  remove_rows_about(edit db.bookings, id)
  remove_rows_about(edit db.reminders, id)
  for user_id in db.workers.all().keys() {
    _ = db.workers.update(user_id, worker => worker.extra_certificates.retain(it => it != id))
  }
}

fn remove_rows_about<T: store.Row + Copy + Owned>(edit rows: store.Table<PaperKey, T>, id: Str) {
  // It removes all of that certificate's rows, and leaves every other's as it was.
  claim every key: PaperKey {
    if key.1 == id { rows.row(key) is none } else { identical(rows.row(key), (old rows).row(key)) }
  }

  for key in rows.all().keys() {
    if key.1 == id { rows.remove(key) }
  }
}

// A form sends its days in the order that they were entered, and may repeat one.
fn tidied(certificate: Certificate) -> Certificate {
  var published = certificate.published.sorted()
  published.dedup()
  weekdays = Weekday.all.filter(it => certificate.weekdays.has(it))
  Certificate { ..certificate, weekdays, published }
}

fn save(edit db: State, id: Str, certificate: Certificate) {
  check_name_is_free(db, id, certificate.name)
  db.certificates.put(id, stored(certificate))
}

fn check_name_is_free(db: State, id: Str, name: Str) {
  wanted = unicode.name_key(name)
  if all(db.certificates)
      .any(other => other.id != id and unicode.name_key(other.certificate.name) == wanted) {
    fail calls.invalid("That certificate is already on the list.", field: "name")
  }
}
