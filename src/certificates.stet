// The certificates that the crew needs, which coordinators list.
import calls
import unicode
import server/backend { Staff, Tx }
import ./state { CourseDays, Label, Remark, State }

pub data Certificate {
  name: Label,
  course_days: CourseDays,
  is_for_everyone: Bool = true,
  advice: Remark = "",
}

pub data Listed { key id: Text, certificate: Certificate }

fn shown(saved: state.Certificate) -> Certificate {
  state.Certificate { name, course_days, is_for_everyone, advice } = saved
  Certificate { name, course_days, is_for_everyone, advice }
}

// Returns them in the order of their names.
pub fn all(db: State) -> List<Listed> {
  db.certificates.all()
    .map(row => Listed { id: row.key(), certificate: shown(row.value()) })
    .sorted_by(listed => unicode.name_key(listed.certificate.name))
}

export query list(_: Staff, db: State) -> List<Listed> { all(db) }

export mutation add(_: Staff, edit db: State, edit tx: Tx, certificate: Certificate) -> Text {
  id = tx.new_id()
  save(edit db, id, certificate)
  id
}

fn save(edit db: State, id: Str, certificate: Certificate) {
  Certificate { name, course_days, is_for_everyone, advice } = certificate
  check_name_is_free(db, id, name)
  db.certificates.put(id, state.Certificate { name, course_days, is_for_everyone, advice })
}

fn check_name_is_free(db: State, id: Str, name: Str) {
  wanted = unicode.name_key(name)
  if all(db).any(other => other.id != id and unicode.name_key(other.certificate.name) == wanted) {
    fail calls.invalid("That certificate is already on the list.", field: "name")
  }
}
