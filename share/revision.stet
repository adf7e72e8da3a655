// What entering a rotation does to those that are saved. The form previews it, and the server does
// it.
import ./schedule { Rotation }

// A correction takes the place of the latest rotation, and a new one follows it.
pub type Revision = new_rotation | correction

// Returns the saved rotations that stay, all of which start before the one that's entered.
pub fn Revision.kept(self, saved: [Rotation], entered: Rotation) -> List<Rotation> {
  require saved.size > 0

  standing = if self is :correction { saved[..saved.size - 1] } else { saved }
  standing.filter(it => it.starts_on.day_number() < entered.starts_on.day_number())
}
