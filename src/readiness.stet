// Whether a worker's papers are in order for a hitch.
import ../share/days { Day, Span }
import ../share/renewal
import ./declarations { Declared }

pub type Readiness = not_ready | unverified | ready | nothing_required

// Returns the date to plan by. One that was sent back counts as no date.
pub fn expiry(declared: Declared?) -> Day? {
  if declared is some(it) and it.status is not :sent_back {
    it.expires_on.day_number()
  } else {
    none
  }
}

// Whether a waiting date is passed over on the chasing list, in favor of the last decision.
pub fn is_held(declared: Declared?) -> Bool { chased_expiry(declared) != expiry(declared) }

// Returns the date to chase by. A waiting date can bring a renewal forward, but can't put it off.
pub fn chased_expiry(declared: Declared?) -> Day? {
  if declared is some(it) and it.status is :waiting and it.earlier is some(decided) {
    match decided.verdict {
      :verified => min(decided.expires_on.day_number(), it.expires_on.day_number())
      :sent_back(_) => none
    }
  } else {
    expiry(declared)
  }
}

// `needed` has an item for each certificate that the worker needs, which is none if they haven't
// declared it.
pub fn judge(needed: [Declared?], hitch: Span) -> Readiness {
  claim (result is :ready)
    == (not needed.is_empty() and every declared in needed {
      declared is some(it) and it.status is :verified and it.expires_on.day_number() >= hitch.last
    })

  // Nobody is left to think that they only have to wait, when they have something to mend.
  claim (result is :not_ready) == any declared in needed {
    if declared is some(it) {
      it.status is :sent_back or it.expires_on.day_number() < hitch.last
    } else {
      true
    }
  }

  if needed.is_empty() { return :nothing_required }
  if not needed.all(declared => renewal.covers(expiry(declared), hitch)) { return :not_ready }
  if needed.all(declared => declared?.status is some(:verified)) { :ready } else { :unverified }
}
