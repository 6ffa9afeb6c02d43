// What the server saves, and the rules that it follows. Rows are held in memory, and each change is
// synced to a log on disk before the reply is sent.
import server/members
import server/private_rows { Private }
import server/saved_state
import server/store
import ./roles { Role }
import ./rows/plot { Plot }
import ./rows/resident { Certificate, Resident }

// A form shows the message that follows each `where`.
pub type UserName = Text
  where not it.is_blank() and it.char_count() <= 100, "Enter a name of up to 100 characters."

pub type State {
  // By user id. Show these to others, and not email addresses.
  pub names: store.Table<Text, UserName> = store.Table(),
  pub plots: store.Table<Text, Plot> = store.Table(),          // by id
  pub residents: store.Table<Text, Resident> = store.Table(),  // by user id

  // By the resident's id and the course's name.
  pub certificates: store.Table<(Text, Text), Private<Certificate>> = store.Table(),
}

pub State is store.Tables

// A resident has no row until something is saved about them.
pub fn State.resident(self, id: Str) -> Resident { @residents.get(id) else Resident {} }

pub const database = saved_state.Database<State>.new()

// Users sign in with an email address that they've shown is theirs. Their session is in a cookie.
pub const store_options: saved_state.Options = saved_state.Options {
  members: members.Options {
    token_transport: :cookie,
    names: :confirmed_emails,
    // So that a forester who leaves can be removed by another.
    top_role: Role.forester.rank(),
  },
}

pub State is saved_state.Stored {
  keeps_members = true
  keeps_jobs = true
  staff_role = Role.forester.rank()  // The lowest rank for an export that takes `Staff`.

  // This runs after every change, whichever mutation, job or sign-up made it. If a rule is broken,
  // nothing is saved. Each `proved require` has `stet prove` show that no change can break it.
  fn rules(before: State, after: State, edit tx: saved_state.Tx) {
    // A new table won't compile until it's listed here.
    State { names, plots, residents, certificates } = after
    is_forester = tx.role >= Role.forester.rank()

    only_own_name = names.all_changes(before.names, (id, _, _) => id == tx.user_id)
    tx.guard_rule("only a forester can set someone else's name", only_own_name or is_forester)

    kept_plots = tx.keeps_rule(
      "only a forester lists or changes a plot, and none is removed",
      plots.all_changes(before.plots, (_, _, new_plot) => is_forester and new_plot is not none),
    )
    proved require kept_plots

    kept_profiles = tx.keeps_rule(
      "only a resident changes their own tools and details",
      residents.all_changes(before.residents, (id, _, _) => {
        id == tx.user_id or after.resident(id).profile == before.resident(id).profile
      }),
    )
    proved require kept_profiles

    kept_training = tx.keeps_rule(
      "only a forester verifies training or takes that back, and never their own",
      residents.all_changes(before.residents, (id, _, _) => {
        (is_forester and id != tx.user_id)
          or after.resident(id).verified == before.resident(id).verified
      }),
    )
    proved require kept_training

    kept_exclusions = tx.keeps_rule(
      "only a forester shuts someone out or lets them back in",
      residents.all_changes(before.residents, (id, _, _) => {
        is_forester or after.resident(id).is_excluded == before.resident(id).is_excluded
      }),
    )
    proved require kept_exclusions

    tx.guard_rule(
      "only its owner or a forester changes a certificate",
      is_forester
        or certificates.all_changes(before.certificates, (key, _, _) => key.0 == tx.user_id),
    )
  }
}
