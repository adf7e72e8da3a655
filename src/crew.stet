// The crew list: each worker's job and rotation, which coordinators enter.
import calls { Edit, Seen }
import server/backend { Staff, Tx }
import ../share/schedule { Rotation }
import ./account
import ./state { Label, State, Worker }

// `extra_certificates` has the ids of those that they need beyond what everyone does.
pub data Posting {
  position: Label,
  installation: Label,
  rotation: Rotation,
  extra_certificates: List<Text> = [],
}

// There's no posting for someone who isn't on the crew.
pub data Hand { key id: Text, name: Text, posting: Posting? }

pub fn posting_of(worker: Worker) -> Posting {
  Worker { position, installation, rotation, extra_certificates, .. } = worker
  Posting { position, installation, rotation, extra_certificates }
}

fn hand(db: State, id: Str) -> Hand {
  if not db.names.has(id) { fail calls.not_found("There's no such person.") }
  Hand { id, name: account.name_of(db, id), posting: db.workers.get(id).map(it => posting_of(it)) }
}

export query one(_: Staff, db: State, id: Text) -> Hand { hand(db, id) }

// Puts someone on the crew, or changes their posting.
export mutation save(
  _: Staff,
  edit db: State,
  edit tx: Tx,
  id: Text,
  change: Edit<Posting?>,
) -> Posting? {
  // The plans go by the rotation that was sent, and the one-off changes outlast it.
  claim if succeeds {
    db.workers.row(id) is some(saved)
      and change.over((old db).workers.row(id).map(it => posting_of(it)))?.rotation
        == saved.rotation
      and saved.changes == ((old db).workers.row(id)?.changes else [])
  }

  // Entering a rotation changes no day before its first.
  claim if succeeds and (old db).workers.row(id) is some(was) {
    db.workers.row(id) is some(saved) and every day: Int {
      if day < saved.rotation.starts_on.day_number() {
        saved.is_rostered(day) == was.is_rostered(day)
      }
    }
  }

  // They need just the listed certificates that were ticked, so nobody is called ready without one.
  claim if succeeds {
    db.workers.row(id) is some(saved)
      and change.over((old db).workers.row(id).map(it => posting_of(it))) is some(sent)
      and every ticked: Text {
        saved.extra_certificates.has(ticked)
          == (sent.extra_certificates.has(ticked) and db.certificates.row(ticked) is not none)
      }
  }

  posting = change.over(hand(db, id).posting) else fail calls.invalid("Enter a rotation.")
  if tx.members.get(id)?.disabled == true {
    fail calls.invalid("Their account is disabled. Enable it under People first.")
  }

  Posting { position, installation, rotation, .. } = posting
  extra_certificates = posting.extra_certificates.filter(it => db.certificates.has(it))
  changes = db.workers.get(id)?.changes else []
  worker = Worker { position, installation, rotation, extra_certificates, changes }
  db.workers.put(id, worker)
  posting_of(worker)
}

// What they've declared is kept, in case they come back.
export mutation remove(_: Staff, edit db: State, seen: Seen<Hand>) {
  id = seen.value.id
  if not db.workers.has(id) { return }
  seen.check_unchanged(hand(db, id))
  db.workers.remove(id)
}
