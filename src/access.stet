// Who may see and do what. Queries and mutations get their rows from these functions, and don't
// test the user themselves.
import calls
import server/backend { Tx, User }
import server/members { Member }
import server/private_rows { Private }
import /share/kit { Course }
import /share/stage { Stage, Step }
import ./matching { Worker }
import ./roles { Role }
import ./rows/outing { Entry, Outing }
import ./rows/plot { Plot }
import ./rows/resident { Certificate, Phone, Profile }
import ./state { State }

pub fn is_forester(user: User) -> Bool { roles.with_rank(user.role) is :forester }

pub fn check_forester(user: User) {
  if not is_forester(user) { fail calls.forbidden("That's only for the forester.") }
}

pub fn check_resident(user: User) {
  if is_forester(user) {
    fail calls.forbidden("That's for residents. A forester doesn't go on outings.")
  }
}

// Someone who is waiting to be admitted sees nothing of their neighbors.
pub fn may_see_neighbors(db: State, user: User) -> Bool { db.is_admitted(user.id) }

fn check_admitted(db: State, user: User) {
  if not may_see_neighbors(db, user) {
    fail calls.forbidden("The forester hasn't admitted you yet.")
  }
}

pub fn may_rename_self(db: State, user_id: Str, rank: Int) -> Bool {
  roles.with_rank(rank) is :forester or not db.is_admitted(user_id)
}

// ## Plots
// Everyone who is signed in may see every plot.

pub fn plots(db: State) -> List<(Text, Plot)> { db.plots.all().to_list() }

pub fn plot(db: State, id: Str) -> Plot {
  db.plots.get(id) else fail calls.not_found("There's no such plot.")
}

// ## Residents

pub fn own_profile(db: State, user: User) -> Profile {
  check_resident(user)
  db.resident(user.id).profile
}

pub fn may_take_part(tx: Tx, id: Str) -> Bool {
  tx.members.get(id) is some(member)
    and not member.disabled
    and roles.with_rank(member.role) is :resident
}

// This is none for a forester.
pub fn as_worker(db: State, user: User) -> Worker? {
  if is_forester(user) { none } else { Worker { id: user.id, kit: db.resident(user.id).kit() } }
}

// The residents whose kit and profile others may see in a search.
pub fn open_to_requests(db: State) -> List<Worker> {
  claim are_the_willing(db, result)

  willing = db.residents.all()
    .to_list()
    .filter(((id, saved)) => saved.takes_requests() and db.is_admitted(id))
  willing.map(((id, saved)) => Worker { id, kit: saved.kit() })
}

pub fn is_open_to_requests(db: State, id: Str) -> Bool {
  db.resident(id).takes_requests() and db.is_admitted(id)
}

pub spec fn are_the_willing(db: State, workers: [Worker]) -> Bool {
  (every worker in workers { is_willing(db, worker.id) and is_as_saved(db, worker) })
    and (every id: Text {
      if is_willing(db, id) {
        any worker in workers { worker.id == id }
      }
    })
}

pub spec fn is_willing(db: State, id: Str) -> Bool {
  db.residents.row(id) is some(saved)
    and saved.profile.is_looking
    and not saved.is_new
    and not saved.is_excluded
    and db.waiting.row(id) is none
}

pub spec fn is_as_saved(db: State, worker: Worker) -> Bool {
  worker.kit.tools == db.resident(worker.id).profile.tools
    and worker.kit.courses == db.resident(worker.id).verified
}

// A personal row can be read by its owner and by the foresters.
pub fn read_personal<T>(user: User, stored: Private<T>) -> read T? {
  from stored
  claim (result is not none) == (stored.owner == user.id or user.role >= Role.forester.rank())

  stored.read(private_rows.read_as(if is_forester(user) { stored.owner } else { user.id }))
}

// A proposal isn't enough to see someone's number, or anyone could get it by asking for a day.
pub fn phone(db: State, user: User, owner_id: Str) -> Phone? {
  claim (result is not none)
    == (may_see_phone(db, user, owner_id) and db.phones.row(owner_id)?.owner == owner_id)

  if not (owner_id == user.id or is_forester(user) or have_agreed(db, user.id, owner_id)) {
    return none
  }

  stored = try db.phones.get(owner_id)
  copy try stored.read(private_rows.read_as(owner_id))
}

pub spec fn may_see_phone(db: State, user: User, owner_id: Str) -> Bool {
  owner_id == user.id
    or user.role >= Role.forester.rank()
    or are_booked_together(db, user.id, owner_id)
}

spec fn are_booked_together(db: State, one_id: Str, other_id: Str) -> Bool {
  any id: Text {
    db.outings.row(id) is some(saved)
      and (saved.status is :agreed | :approved | :done
        or (any voided in db.voided_days_of(id) { voided.report is none }))
      and saved.includes(one_id)
      and saved.includes(other_id)
  }
}

fn have_agreed(db: State, one_id: Str, other_id: Str) -> Bool {
  claim result == are_booked_together(db, one_id, other_id)

  db.outings_of(one_id).any((id, own) => {
    own.includes(other_id)
      and (own.status.is_booked or db.voided_days_of(id).any(voided => voided.report is none))
  })
}

// ## Training

// This includes one that's withdrawn.
pub fn certificate(db: State, user: User, resident_id: Str, course: Course) -> Certificate? {
  stored = try db.certificates.get((resident_id, course.name))
  copy try read_personal(user, stored)
}

pub fn check_may_verify(tx: Tx, resident_id: Str) {
  if roles.with_rank(tx.role) is not :forester {
    fail calls.forbidden("Only the forester can check training.")
  }

  if resident_id == tx.user_id {
    fail calls.forbidden("Another forester has to check your own training.")
  }
}

// ## Outings

pub fn check_may_ask(db: State, user: User, partner_id: Str) {
  check_resident(user)
  check_admitted(db, user)
  if not is_open_to_requests(db, partner_id) {
    fail calls.invalid("They aren't looking for a partner at the moment.")
  }
}

pub fn check_may_see_days(db: State, user: User, partner_id: Str) {
  check_admitted(db, user)
  is_planning =
    db.outings_of(user.id).any((_, own) => own.status.is_open and own.includes(partner_id))
  if not is_planning { check_may_ask(db, user, partner_id) }
}

pub type Part = proposer | partner | forester

// Someone in the pair is never its forester, even if they've been made one since.
pub fn part_in(saved: Outing, user_id: Str, rank: Int) -> Part? {
  if user_id == saved.proposer_id { return :proposer }
  if user_id == saved.partner_id { return :partner }
  if roles.with_rank(rank) is :forester { :forester } else { none }
}

pub fn outing(db: State, id: Str, user_id: Str, rank: Int) -> (Outing, Part) {
  if db.outings.get(id) is some(saved) and part_in(saved, user_id, rank) is some(part) {
    return (saved, part)
  }

  fail calls.not_found("There's no such outing.")
}

pub fn check_own_outing(db: State, user: User, id: Str, plot_id: Str) {
  is_own =
    db.outings.get(id) is some(saved) and saved.includes(user.id) and saved.plot_id == plot_id
  if not is_own { fail calls.not_found("There's no such outing.") }
}

// Nobody corrects their own bill.
pub fn may_correct(part: Part) -> Bool { part is :forester }

// A resident's book has only their own lines. Wood that isn't divided is nobody's.
pub fn may_see_wood_of(user: User, resident_id: Text?) -> Bool {
  is_forester(user) or resident_id == user.id
}

pub fn outing_ids(db: State, user: User) -> List<Text> {
  if is_forester(user) { db.outings.all().keys() } else { db.outings_of(user.id).keys() }
}

// Until an invitation is accepted, nobody has shown that its address is theirs.
pub fn is_acting_forester(member: Member) -> Bool {
  roles.with_rank(member.role) is :forester and not member.disabled and not member.invited
}

// One of the pair is still told once they're disabled, since that's what calls their outing off.
pub fn may_be_mailed(member: Member, saved: Outing) -> Bool {
  saved.includes(member.id) or is_acting_forester(member)
}

// An outing's history can be read by its pair and by the foresters.
pub fn read_entry(db: State, user: User, stored: Private<Entry>) -> read Entry? {
  from stored
  claim if result is not none {
    user.role >= Role.forester.rank()
      or (db.outings.row(stored.owner) is some(own)
        and (own.proposer_id == user.id or own.partner_id == user.id))
  }

  _ = try part_in(try db.outings.get(stored.owner), user.id, user.role)
  stored.read(private_rows.read_as(stored.owner))
}

// Why someone may not take a step, or none if they may. The first row that matches wins. The page's
// buttons come from this too.
pub table step_refusal(step: Step, part: Part, stage: Stage) -> Str? {
  _                     | _         | :done or :declined or :rejected or :cancelled => "That outing is over."
  :accept or :approve   | _         | :expired               => "That day has already passed."
  :accept               | :partner  | :proposed              => none
  :accept               | _         | :proposed              => "Only the person who was asked can accept."
  :accept               | _         | _                      => "That's already agreed."
  :approve              | :forester | :agreed                => none
  :approve              | :forester | :proposed              => "The two haven't agreed yet."
  :approve              | :forester | _                      => "That's already approved."
  :approve              | _         | _                      => "Only the forester can approve an outing."
  :suggest              | :forester | _                      => "The pair chooses the day and the shares."
  :suggest or :call_off | _         | _                      => none
  :report_back          | _         | :under_way or :overdue => none
  :report_back          | _         | _                      => "That outing hasn't begun."
}
