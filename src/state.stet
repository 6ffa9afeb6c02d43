// What the server saves, and the rules that it follows. Rows are held in memory, and each change is
// synced to a log on disk before the reply is sent.
import time { Date }
import server/members
import server/private_rows { Private }
import server/saved_state
import server/store
import ./forest_time { day_of }
import ./matching
import ./roles { Role }
import ./rows/joiner { Joiner }
import ./rows/outing { Entry, Outing, OutingIndexes, Status }
import ./rows/plot { Plot }
import ./rows/resident { Certificate, Phone, Resident }
import ./rows/tally { Tally }
import ./rows/voided_day { VoidedDay }
import ./rules/about_history
import ./rules/about_outings
import ./rules/about_people
import ./rules/about_plots
import ./rules/about_reports
import ./rules/all_outings

// A form shows the message that follows each `where`.
pub type UserName = Text
  where not it.is_blank() and it.char_count() <= 100, "Enter a name of up to 100 characters."

pub type State {
  // By user id. Show these to others, and not email addresses.
  pub names: store.Table<Text, UserName> = store.Table(),

  // By user id. Everyone who isn't here is admitted.
  pub waiting: store.Table<Text, Private<Joiner>> = store.Table(),
  pub plots: store.Table<Text, Plot> = store.Table(),             // by id
  pub residents: store.Table<Text, Resident> = store.Table(),     // by user id
  pub phones: store.Table<Text, Private<Phone>> = store.Table(),  // by user id

  // By the resident's id and the course's name.
  pub certificates: store.Table<(Text, Text), Private<Certificate>> = store.Table(),
  pub outings: store.Table<Text, Outing, store.InMemory, OutingIndexes> = store.Table(),  // by id

  // By the outing's id, the status that it had when its plot's closing cancelled it. A row lasts
  // until that plot reopens.
  pub shelved: store.Table<Text, Status> = store.Table(),

  // By the outing's id, oldest first. One day may be there twice, if it was approved twice.
  pub voided_days: store.Table<Text, List<VoidedDay>> = store.Table(),

  // By the outing's id and the entry's own. The outing is the owner.
  pub entries: store.Table<(Text, Text), Private<Entry>> = store.Table(),
  pub tallies: store.Table<Text, Tally> = store.Table(),  // by user id
}

pub State is store.Tables

// These two are for an id that the server has saved or checked. One that a caller has sent goes
// through access.stet, which refuses it if there's no such row.
pub fn State.plot(self, id: Str) -> Plot { @plots.get(id) else panic("a plot is never removed") }

pub fn State.outing(self, id: Str) -> Outing {
  @outings.get(id) else panic("an outing is never removed")
}

// A resident has no row until something is saved about them.
pub fn State.resident(self, id: Str) -> Resident {
  claim if @residents.row(id) is some(saved) {
    identical(result, saved)
  } else {
    result.is_new and result.profile.tools.is_empty() and result.verified.is_empty()
  }

  @residents.get(id) else Resident {}
}

pub fn State.is_admitted(self, id: Str) -> Bool {
  claim result == (@waiting.row(id) is none)

  not @waiting.has(id)
}

// Each day starts from nothing.
pub fn State.tally(self, user_id: Str, today: Date) -> Tally {
  claim result
    == if @tallies.row(user_id) is some(saved) and saved.day == today {
      saved
    } else {
      Tally { day: today, proposals: 0, messages: 0 }
    }

  if @tallies.get(user_id) is some(saved) and saved.day == today { return saved }
  Tally { day: today }
}

pub fn State.outings_of(self, resident_id: Str) -> Map<Text, Outing> {
  @outings.all_with_key(it => it.person, resident_id).to_map()
}

pub fn State.outings_on(self, plot_id: Str) -> Map<Text, Outing> {
  @outings.all_with_key(it => it.plot, plot_id).to_map()
}

pub fn State.voided_days_of(self, outing_id: Str) -> List<VoidedDay> {
  claim if @voided_days.row(outing_id) is some(saved) { result == saved } else { result.is_empty() }

  @voided_days.get(outing_id) else []
}

// Whether the plot is open on the outing's day, the pair covers it, and both may take part.
pub fn State.is_workable(self, outing: Outing) -> Bool {
  // The rules and the mutations both call this, so only this claim would notice if it let a pair go
  // without a tool, on training that nobody has verified, or with someone who is shut out.
  claim result
    == (@plots.row(outing.plot_id) is some(listed)
      and not @resident(outing.proposer_id).is_excluded
      and not @resident(outing.partner_id).is_excluded
      and not listed.is_closed
      and outing.day <= listed.details.last_day
      and (every course in listed.details.needs.courses {
        @resident(outing.proposer_id).verified.has(course)
          or @resident(outing.partner_id).verified.has(course)
      })
      and (every tool in listed.details.needs.tools {
        @resident(outing.proposer_id).profile.tools.has(tool)
          or @resident(outing.partner_id).profile.tools.has(tool)
      }))

  plot = @plots.get(outing.plot_id) else return false
  (proposer, partner) = (@resident(outing.proposer_id), @resident(outing.partner_id))
  plot.is_open_on(outing.day)
    and matching.covers(plot.details.needs, proposer.kit(), partner.kit())
    and not proposer.is_excluded
    and not partner.is_excluded
}

pub const database = saved_state.Database<State>.new()

// Users sign in with an email address that they've shown is theirs. Their session is in a cookie.
pub const store_options: saved_state.Options = saved_state.Options {
  members: members.Options {
    token_transport: :cookie,
    names: :confirmed_emails,
    // So that a forester who leaves can be removed by another.
    top_role: Role.forester.rank(),
  },
}

pub State is saved_state.Stored {
  keeps_members = true
  keeps_jobs = true
  staff_role = Role.forester.rank()  // The lowest rank for an export that takes `Staff`.

  // This runs after every change, whichever mutation, job or sign-up made it. If a rule is broken,
  // nothing is saved. Each `proved require` has `stet prove` show that no change can break it.
  //
  // The files in rules/ define these, in this order, and look only at the rows that a change has
  // touched. The mutations make their own checks and name the rules only in claims, so that one
  // slip can't change both.
  fn rules(before: State, after: State, edit tx: saved_state.Tx) {
    // A new table won't compile until it's listed here.
    State {
      names: _,
      waiting: _,
      plots: _,
      residents: _,
      phones: _,
      certificates: _,
      outings: _,
      shelved: _,
      voided_days: _,
      entries: _,
      tallies: _,
    } = after

    // ## Admission

    kept_waiting = tx.keeps_rule(
      "whoever joins by themselves has to wait",
      about_people.joiners_wait(before, after, tx),
    )
    proved require kept_waiting

    kept_admissions = tx.keeps_rule(
      "only a forester admits someone, and that isn't taken back",
      about_people.forester_admits(before, after, tx),
    )
    proved require kept_admissions

    kept_admitted = tx.keeps_rule(
      "nobody is put on an outing or has training verified until they're admitted",
      about_people.only_admitted_take_part(before, after),
    )
    proved require kept_admitted

    // ## Accounts

    kept_names = tx.keeps_rule(
      "only a forester sets a name, apart from one's own before being admitted",
      about_people.forester_sets_names(before, after, tx),
    )
    proved require kept_names

    kept_exclusions = tx.keeps_rule(
      "only a forester shuts someone out or lets them back in",
      about_people.forester_excludes(before, after, tx),
    )
    proved require kept_exclusions

    kept_accounts = tx.keeps_rule(
      "someone is only shut out or let back in as their account says",
      about_people.exclusions_follow_accounts(before, after, tx),
    )
    proved require kept_accounts

    // ## Kits

    kept_profiles = tx.keeps_rule(
      "only a resident changes their own tools and details",
      about_people.profiles_are_own(before, after, tx),
    )
    proved require kept_profiles

    kept_training = tx.keeps_rule(
      "only a forester verifies training or takes that back, and never their own",
      about_people.forester_verifies(before, after, tx),
    )
    proved require kept_training

    kept_newcomers = tx.keeps_rule(
      "only their own change or verified training has a new resident suggested",
      about_people.newcomers_stay_unlisted(before, after, tx),
    )
    proved require kept_newcomers

    // ## Private rows

    kept_phones = tx.keeps_rule(
      "only its owner changes a phone number",
      about_people.phones_are_own(before, after, tx),
    )
    proved require kept_phones

    kept_certificates = tx.keeps_rule(
      "only its owner or a forester changes a certificate",
      about_people.certificates_are_own(before, after, tx),
    )
    proved require kept_certificates

    kept_owners = tx.keeps_rule(
      "a private row belongs to the person or the outing that it's filed under",
      about_people.owners_match_keys(before, after),
    )
    proved require kept_owners

    // ## Plots

    kept_plots = tx.keeps_rule(
      "only a forester lists or changes a plot, and none is removed",
      about_plots.forester_lists_plots(before, after, tx),
    )
    proved require kept_plots

    kept_switches = tx.keeps_rule(
      "each closing and reopening raises its plot's count of them, and nothing else changes that",
      about_plots.switches_are_counted(before, after),
    )
    proved require kept_switches

    kept_shelf = tx.keeps_rule(
      "an outing is shelved, as it stood, just from the closing that cancels it until the next reopening",
      about_plots.closings_shelve(before, after),
    )
    proved require kept_shelf

    kept_returns = tx.keeps_rule(
      "only its plot's reopening brings an outing back, as it was shelved, for a day after today",
      about_plots.only_reopening_brings_back(before, after, tx),
    )
    proved require kept_returns

    // ## Who takes each step

    kept_pairs = tx.keeps_rule("nobody works alone", about_outings.nobody_is_alone(before, after))
    proved require kept_pairs

    kept_outings = tx.keeps_rule(
      "an outing starts as a proposal, keeps its pair and plot, and only they or a forester change it, until it ends",
      about_outings.outings_are_own(before, after, tx),
    )
    proved require kept_outings

    kept_consent = tx.keeps_rule(
      "one resident proposes, and only the other can agree",
      about_outings.both_consent(before, after, tx),
    )
    proved require kept_consent

    kept_terms = tx.keeps_rule(
      "each proposal has shares for its pair and the plot's price, and nothing else changes those",
      about_outings.proposals_set_terms(before, after),
    )
    proved require kept_terms

    kept_approvals = tx.keeps_rule(
      "only a forester approves an outing, only as it was agreed, and never their own",
      about_outings.forester_approves(before, after, tx),
    )
    proved require kept_approvals

    // ## Which outings can go ahead

    kept_residents = tx.keeps_rule(
      "an outing only goes ahead if both have a resident's account that isn't disabled",
      about_outings.only_residents_go_ahead(before, after, tx),
    )
    proved require kept_residents

    kept_cover = tx.keeps_rule(
      "an outing only goes ahead if the pair covers an open plot, on a day that hasn't passed",
      about_outings.only_workable_go_ahead(before, after, tx),
    )
    proved require kept_cover

    kept_standing = tx.keeps_rule(
      "a coming outing doesn't stand once it's unworkable",
      about_outings.only_workable_stand(before, after, tx),
    )
    proved require kept_standing

    // This never runs. It says the same of all the outings, in case an index has missed one.
    today = day_of(tx.now)
    if not tx.skips_proof {
      proved require if all_outings.all_coming_are_workable(before, today) {
        all_outings.all_coming_are_workable(after, today)
      }
    }

    kept_bookings = tx.keeps_rule(
      "nobody is booked twice on one day, and a plot has one pair a day",
      about_outings.bookings_are_apart(before, after),
    )
    proved require kept_bookings

    if not tx.skips_proof {
      proved require if all_outings.nothing_is_booked_twice(before) {
        all_outings.nothing_is_booked_twice(after)
      }
    }

    kept_stock = tx.keeps_rule(
      "nothing is agreed or approved that leaves a plot holding more wood than it has left",
      about_outings.no_wood_is_promised_twice(before, after, tx),
    )
    proved require kept_stock

    // ## Limits on proposals

    kept_repeats = tx.keeps_rule(
      "a pair isn't proposed twice for one day",
      about_outings.proposals_are_not_repeated(before, after),
    )
    proved require kept_repeats

    kept_unanswered = tx.keeps_rule(
      "nobody makes an eleventh unanswered proposal",
      about_outings.proposals_are_few(before, after, tx),
    )
    proved require kept_unanswered

    // ## Reports

    kept_due_days = tx.keeps_rule(
      "once an approved day has come, it's either reported or kept for a report",
      about_reports.due_days_are_kept(before, after, tx),
    )
    proved require kept_due_days

    kept_voided_days = tx.keeps_rule(
      "only such a day is kept, and it only changes by one report from its pair or a forester, or by a correction",
      about_reports.voided_days_only_take_reports(before, after, tx),
    )
    proved require kept_voided_days

    kept_hauls = tx.keeps_rule(
      "an outing is only done once its day has come, and only then has wood",
      about_reports.only_reports_take_wood(before, after, tx),
    )
    proved require kept_hauls

    kept_takers = tx.keeps_rule(
      "a report says what each of its pair took, and names nobody else",
      about_reports.reports_name_the_pair(before, after),
    )
    proved require kept_takers

    // ## Corrections

    kept_corrections = tx.keeps_rule(
      "only a forester who wasn't on an outing corrects any of its reports, and nothing else changes once it's done",
      about_reports.forester_corrects(before, after, tx),
    )
    proved require kept_corrections

    // ## Histories

    kept_history = tx.keeps_rule(
      "an outing's history is only added to, in one's own outings",
      about_history.history_only_grows(before, after, tx),
    )
    proved require kept_history

    kept_lengths = tx.keeps_rule(
      "a history of 300 entries only takes an agreement, an approval, a report, a correction, an ending or a return",
      about_history.histories_are_short(before, after),
    )
    proved require kept_lengths

    // ## Daily limits

    kept_daily_limits = tx.keeps_rule(
      "each proposal and message is counted, and nobody sends more than a day allows",
      about_history.sending_is_counted(before, after, tx),
    )
    proved require kept_daily_limits

    kept_tallies = tx.keeps_rule(
      "nothing that someone has sent today is given back",
      about_history.tallies_only_rise(before, after, tx),
    )
    proved require kept_tallies
  }
}
