// The crew list: each worker's job and rotation, which coordinators enter.
import calls { Edit, Seen }
import server/backend { Staff, Tx }
import ../share/revision { Revision }
import ../share/schedule { Change, Rotation, is_rostered }
import ./account
import ./state { Label, State, Worker }

// `extra_certificates` has the ids of those that they need beyond what everyone does. A form can't
// edit `earlier_rotations`, but having them here stops a save that would drop one unseen.
pub data Posting {
  position: Label,
  installation: Label,
  rotation: Rotation,  // the latest
  extra_certificates: List<Text> = [],
  earlier_rotations: List<Rotation> = [],
}

// There's no posting for someone who isn't on the crew.
pub data Hand { key id: Text, name: Text, posting: Posting?, changes: List<Change> }

pub fn posting_of(worker: Worker) -> Posting {
  Worker { position, installation, rotation, extra_certificates, earlier_rotations, .. } = worker
  Posting { position, installation, rotation, extra_certificates, earlier_rotations }
}

fn hand(db: State, id: Str) -> Hand {
  if not db.names.has(id) { fail calls.not_found("There's no such person.") }
  worker = db.workers.get(id)
  Hand {
    id,
    name: account.name_of(db, id),
    posting: worker.map(it => posting_of(it)),
    changes: worker?.changes else [],
  }
}

export query one(_: Staff, db: State, id: Text) -> Hand { hand(db, id) }

// Puts someone on the crew, or changes their posting. Only changing a saved rotation takes a
// `revision`.
export mutation save(
  _: Staff,
  edit db: State,
  edit tx: Tx,
  id: Text,
  change: Edit<Posting?>,
  revision: Revision? = none,
) -> Posting? {
  // The plans go by the rotation that was sent, and the one-off changes outlast it.
  claim if succeeds {
    db.workers.row(id) is some(saved)
      and change.over((old db).workers.row(id).map(it => posting_of(it)))?.rotation
        == saved.rotation
      and saved.changes == ((old db).workers.row(id)?.changes else [])
  }

  // Entering a new rotation changes no day before its first. Only a correction can.
  claim if succeeds
      and revision is not some(:correction)
      and (old db).workers.row(id) is some(was) {
    db.workers.row(id) is some(saved) and every day: Int {
      if day < saved.rotation.starts_on.day_number() {
        saved.is_rostered(day) == was.is_rostered(day)
      }
    }
  }

  // From its first day on, the rotation that was sent is the only one that counts.
  claim if succeeds {
    db.workers.row(id) is some(saved) and every day: Int {
      if day >= saved.rotation.starts_on.day_number() {
        saved.is_rostered(day) == is_rostered([saved.rotation], saved.changes, day)
      }
    }
  }

  // A correction leaves the earlier days as they'd be with the latest rotation withdrawn.
  claim if succeeds and revision is some(:correction) and (old db).workers.row(id) is some(was) {
    db.workers.row(id) is some(saved) and every day: Int {
      if day < saved.rotation.starts_on.day_number() {
        saved.is_rostered(day) == is_rostered(was.earlier_rotations, was.changes, day)
      }
    }
  }

  // They need just the listed certificates that were ticked, so nobody is called ready without one.
  claim if succeeds {
    db.workers.row(id) is some(saved)
      and change.over((old db).workers.row(id).map(it => posting_of(it))) is some(sent)
      and every ticked: Text {
        saved.extra_certificates.has(ticked)
          == (sent.extra_certificates.has(ticked) and db.certificates.row(ticked) is not none)
      }
  }

  posting = change.over(hand(db, id).posting) else fail calls.invalid("Enter a rotation.")
  if tx.members.get(id)?.disabled == true {
    fail calls.invalid("Their account is disabled. Enable it under People first.")
  }

  Posting { position, installation, rotation, .. } = posting
  extra_certificates = posting.extra_certificates.filter(it => db.certificates.has(it))
  was = db.workers.get(id)
  changes = was?.changes else []
  earlier_rotations = if was is some(it) { rotations_before(it, rotation, revision) } else { [] }
  worker = Worker {
    position,
    installation,
    rotation,
    extra_certificates,
    changes,
    earlier_rotations,
  }

  db.workers.put(id, worker)
  posting_of(worker)
}

fn rotations_before(was: Worker, entered: Rotation, revision: Revision?) -> List<Rotation> {
  if entered == was.rotation { return was.earlier_rotations }
  chosen = revision else fail calls.invalid(
    "Say whether this is a new rotation or a correction.",
    field: "revision",
  )
  chosen.kept(was.rotations(), entered)
}

// The rotation before the latest then runs on.
export mutation withdraw_rotation(_: Staff, edit db: State, seen: Seen<Hand>) {
  // Just the rotation that was shown as the latest goes.
  claim if succeeds {
    (old db).workers.row(seen.value.id) is some(was)
      and db.workers.row(seen.value.id) is some(saved)
      and seen.value.posting?.rotation == was.rotation
      and saved.rotations() == was.earlier_rotations
      and saved.changes == was.changes
      and saved.extra_certificates == was.extra_certificates
  }

  id = seen.value.id
  seen.check_unchanged(hand(db, id))
  var worker = db.workers.get(id) else fail calls.not_found("They aren't on the crew list.")
  worker.rotation = worker.earlier_rotations.pop()
    else fail calls.invalid("Their only rotation can't be withdrawn. Correct it instead.")
  db.workers.put(id, worker)
}

// What they've declared is kept, in case they come back.
export mutation remove(_: Staff, edit db: State, seen: Seen<Hand>) {
  id = seen.value.id
  if not db.workers.has(id) { return }
  seen.check_unchanged(hand(db, id))
  db.workers.remove(id)
}
