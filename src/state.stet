// What the server saves, and the rules that it follows. Rows are held in memory, and each change is
// synced to a log on disk before the reply is sent.
import server/members
import server/saved_state
import server/store
import ../share/schedule { Rotation }
import ./roles { Role }

// A form shows the message that follows each `where`.
pub type UserName = Text
  where not it.is_blank() and it.char_count() <= 100, "Enter a name of up to 100 characters."

pub type Label = Text
  where not it.is_blank() and it.char_count() <= 80, "Fill this in, with up to 80 characters."

pub type Remark = Text where it.char_count() <= 300, "Keep this to 300 characters."
pub type CourseDays = Int where 1 <= it <= 90, "Enter a course length from 1 to 90 days."

// `advice` tells workers where and how to renew it.
pub data Certificate {
  name: Label,
  course_days: CourseDays,
  is_for_everyone: Bool = true,
  advice: Remark = "",
}

// `extra_certificates` has the ids of those that they need beyond what everyone does.
pub data Worker {
  position: Label,
  installation: Label,
  rotation: Rotation,
  extra_certificates: List<Text> = [],
}

pub type State {
  // By user id. Show these to others, and not email addresses.
  pub names: store.Table<Text, UserName> = store.Table(),
  pub certificates: store.Table<Text, Certificate> = store.Table(),  // by id
  pub workers: store.Table<Text, Worker> = store.Table(),            // by user id
}

pub State is store.Tables

pub const database = saved_state.Database<State>.new()

// Users sign in with an email address that they've shown is theirs. Their session is in a cookie.
pub const store_options: saved_state.Options = saved_state.Options {
  members: members.Options {
    token_transport: :cookie,
    names: :confirmed_emails,
    // So that an admin who leaves can be removed by another. Any admin can then demote or disable
    // the rest.
    top_role: Role.admin.rank(),
  },
}

pub State is saved_state.Stored {
  keeps_members = true
  keeps_jobs = true
  staff_role = Role.coordinator.rank()  // The lowest rank for an export that takes `Staff`.

  // This runs after every change, whichever mutation, job or sign-up made it. If a rule is broken,
  // nothing is saved.
  fn rules(before: State, after: State, edit tx: saved_state.Tx) {
    State { names, certificates, workers } = after
    is_coordinator = tx.role >= Role.coordinator.rank()

    only_own_name = names.all_changes(before.names, (member_id, _, _) => member_id == tx.user_id)
    tx.guard_rule("only a coordinator can set someone else's name", only_own_name or is_coordinator)

    same_certificates = certificates.all_changes(before.certificates, (_, _, _) => false)
    kept_certificates = tx.keeps_rule(
      "only a coordinator changes the list of certificates",
      is_coordinator or same_certificates,
    )
    proved require kept_certificates

    same_workers = workers.all_changes(before.workers, (_, _, _) => false)
    kept_workers =
      tx.keeps_rule("only a coordinator changes a rotation", is_coordinator or same_workers)
    proved require kept_workers
  }
}
