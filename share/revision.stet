// What entering a rotation does to those that are saved. The form previews it, and the server does
// it.
import ./schedule { Change, Rotation, is_rostered }

// A correction takes the place of the latest rotation, and a new one follows it.
pub type Revision = new_rotation | correction

// Returns the saved rotations that stay, all of which start before the one that's entered.
pub fn Revision.kept(self, saved: [Rotation], entered: Rotation) -> List<Rotation> {
  require saved.size > 0

  // They give each earlier day just what it had, once a correction has withdrawn the latest.
  claim every changes: List<Change>, day: Int {
    if day < entered.starts_on.day_number() {
      is_rostered(result + [entered], changes, day) == is_rostered(
        if self is :correction { saved[..saved.size - 1] } else { saved },
        changes,
        day,
      )
    }
  }

  standing = if self is :correction { saved[..saved.size - 1] } else { saved }
  staying = standing.filter(it => it.starts_on.day_number() < entered.starts_on.day_number())
  prove every changes: List<Change>, day: Int {
    if day < entered.starts_on.day_number() {
      is_rostered(staying + [entered], changes, day) == is_rostered(standing, changes, day)
    }
  } by {
    keeps_earlier_days(standing, entered, changes, day)
  }

  staying
}

spec fn starting_before(rotations: [Rotation], entered: Rotation) -> [Rotation] {
  rotations.filter(it => it.starts_on.day_number() < entered.starts_on.day_number())
}

proof fn keeps_earlier_days(saved: [Rotation], entered: Rotation, changes: [Change], day: Int) {
  require day < entered.starts_on.day_number()
  claim is_rostered(starting_before(saved, entered) + [entered], changes, day)
    == is_rostered(saved, changes, day)
  decreases saved.size

  kept = starting_before(saved, entered)
  last_decides(kept, entered, changes, day)
  if saved.size > 0 {
    (rest, last) = (saved[..saved.size - 1], saved[saved.size - 1])
    keeps_earlier_days(rest, entered, changes, day)
    last_decides(rest, last, changes, day)
    last_decides(starting_before(rest, entered), last, changes, day)
    last_decides(starting_before(rest, entered), entered, changes, day)
  }
}

proof fn last_decides(earlier: [Rotation], last: Rotation, changes: [Change], day: Int) {
  claim is_rostered(earlier + [last], changes, day)
    == if day < last.starts_on.day_number() {
      is_rostered(earlier, changes, day)
    } else {
      is_rostered([last], changes, day)
    }
}
