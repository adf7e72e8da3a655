// Shows what the rotation form's numbers come to, so that a slip is seen before it's saved.
import ../../share/days { Span }
import ../../share/revision { Revision }
import ../../share/schedule { Change, Rotation, Schedule, all_rotations }
import ../../share/wording
import ../../src/crew { Hand }

// The list runs this many hitches into the rotation that's entered.
const hitches_shown = 6

pub view Preview(hand: Hand, entered: Rotation?, revision: Revision?) {
  <aside class="stack">
    <h2>"The coming hitches"</h2>
    if entered is some(rotation) {
      saved = hand.posting.map(it => all_rotations(it.earlier_rotations, it.rotation)) else []
      if saved.is_empty() or saved.last() == rotation {
        <Outcome
          saved={saved}
          kept={hand.posting?.earlier_rotations else []}
          entered={rotation}
          changes={hand.changes}
        />
      } else if revision is some(chosen) {
        <Outcome
          saved={saved}
          kept={chosen.kept(saved, rotation)}
          entered={rotation}
          changes={hand.changes}
        />
      } else {
        <p class="muted">"Say whether it's a new rotation or a correction to see them."</p>
      }
    } else {
      <p class="muted">"Enter a first day and the weeks to see them."</p>
    }
  </aside>
}

view Outcome(
  saved: List<Rotation>,
  kept: List<Rotation>,
  entered: Rotation,
  changes: List<Change>,
) {
  var today = days.today(Clock.now())
  live schedule = Schedule(kept + [entered], changes)

  for rotation in saved
      if rotation != entered and not kept.has(rotation)
      key "{rotation.starts_on}" {
    <p class="alert warning going">"This rotation would go: {wording.dated_rotation(rotation)}."</p>
  }
  if not saved.is_empty()
      and Schedule(saved, changes).is_offshore(@today)
      and not @schedule.is_offshore(@today) {
    <p class="alert warning ashore-today">
      "Their saved rotation has them offshore today, and this one doesn't. If they're still out, add the rest of this hitch as a one-off change."
    </p>
  }
  <ul class="list preview">
    for hitch in coming_hitches(@schedule, @today, entered.starts_on.day_number()) key hitch.first {
      <li>
        <span>{wording.span(hitch)}</span>
        <small class="end muted">{wording.day_count(hitch.size())}</small>
      </li>
    }
  </ul>
  <small class="muted">"Both the first and the last day count as offshore."</small>
}

fn coming_hitches(schedule: Schedule, today: Int, changeover: Int) -> List<Span> {
  hitches = schedule.hitches_in(Span { first: today, last: max(today, changeover) + 365 })
  hitches[..min(hitches.size, hitches.count(it => it.last < changeover) + hitches_shown)]
}
