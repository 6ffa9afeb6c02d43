// Proves that no query's answer or refusal depends on a secret that its caller may not see. Each
// proof asks, changes the secret, and asks again. Nothing calls this code.
import time { Date }
import server/backend { Now, User }
import server/private_rows { Private }
import ./access
import ./account { Me }
import ./book { Book }
import ./calendar { Choices }
import ./contact
import ./forest_time { day_of }
import ./outings { ListedOuting, OutingDetails }
import ./partners { Search }
import ./plots { Fit, ListedPlot }
import ./profiles
import ./roles { Role }
import ./rows/outing { Entry }
import ./rows/resident { Certificate, Phone, Profile, Resident }
import ./state { State, UserName }
import ./training { Training }

// Every query that a resident can call and that reads the store. Add a case for each new one.
pub type Query =
  | me
  | book(first: Date?, last: Date?)
  | days(plot_id: Text, partner_id: Text, outing_id: Text?)
  | my_phone
  | outings
  | outing(id: Text)
  | search(plot_id: Text)
  | plots
  | plot(id: Text)
  | profile
  | is_suggested
  | own_training
  | training_to_review

type Answer =
  | me(Me)
  | book(Book)
  | days(Choices)
  | phone(Phone)
  | outings(List<ListedOuting>)
  | outing(OutingDetails)
  | search(Search?)
  | plots(List<(ListedPlot, Fit?)>)
  | plot(ListedPlot)
  | profile(Profile)
  | is_suggested(Bool)
  | training(List<Training>)

type Outcome<T, E> = replied(T) | refused(E)

fn outcome<T, E>(f: fn() -> T fails E) -> Outcome<T, E> {
  :replied(f() catch failure { return :refused(failure) })
}

fn answer(db: State, user: User, now: Now, query: Query) -> Answer {
  match query {
    :me => :me(account.me(user, db))
    :book(first, last) => :book(book.between(user, db, first, last))
    :days(plot_id, partner_id, outing_id) =>
      :days(calendar.choices(user, now, db, plot_id, partner_id, outing_id: outing_id))
    :my_phone => :phone(contact.my_phone(user, db))
    :outings => :outings(outings.list(user, now, db))
    :outing(id) => :outing(outings.one(user, now, db, id))
    :search(plot_id) => :search(partners.search(user, now, db, plot_id))
    :plots => :plots(plots.list(user, now, db))
    :plot(id) => :plot(plots.one(user, now, db, id))
    :profile => :profile(profiles.mine(user, db))
    :is_suggested => :is_suggested(profiles.is_suggested(user, db))
    :own_training => :training(training.mine(user, db))
    :training_to_review => :training(training.to_review(user, db))
  }
}

// ## Phone numbers

pub fn outing_hides_phone(
  edit db: State,
  user: User,
  now: Now,
  id: Text,
  owner_id: Text,
  number: Private<Phone>,
) -> ProofOnly<Bool> fails nothing {
  claim result

  spec may_see = access.may_see_phone(db, user, owner_id)
  before = outcome(() => outings.one(user, now, db, id))
  db.phones.put(owner_id, number)
  after = outcome(() => outings.one(user, now, db, id))
  proof_only(may_see or identical(before, after))
}

pub fn my_phone_hides_others(
  edit db: State,
  user: User,
  owner_id: Text,
  number: Private<Phone>,
) -> ProofOnly<Bool> fails nothing {
  claim result

  before = outcome(() => contact.my_phone(user, db))
  db.phones.put(owner_id, number)
  after = outcome(() => contact.my_phone(user, db))
  proof_only(owner_id == user.id or identical(before, after))
}

pub fn other_queries_hide_phones(
  edit db: State,
  user: User,
  now: Now,
  query: Query,
  owner_id: Text,
  number: Private<Phone>,
) -> ProofOnly<Bool> fails nothing {
  claim result

  if query is :outing(_) | :my_phone { return proof_only(true) }
  before = outcome(() => answer(db, user, now, query))
  db.phones.put(owner_id, number)
  after = outcome(() => answer(db, user, now, query))
  proof_only(identical(before, after))
}

// ## Kits
// A resident's row has their tools, verified training, usual days and introduction.

// The screen of a coming outing says who brings what.
pub fn old_outing_hides_kits(
  edit db: State,
  user: User,
  now: Now,
  id: Text,
  owner_id: Text,
  row: Resident,
) -> ProofOnly<Bool> fails nothing {
  claim result

  if db.outings.get(id) is some(saved)
      and saved.status is :proposed | :agreed | :approved
      and day_of(now) <= saved.day {
    return proof_only(true)
  }

  before = outcome(() => outings.one(user, now, db, id))
  db.residents.put(owner_id, row)
  after = outcome(() => outings.one(user, now, db, id))
  proof_only(identical(before, after))
}

// This leaves out the queries that show something of a kit, or count the kits that fit a plot.
// `calendar.choices`, `partners.search` and `training.mine` claim whose they may show.
pub fn other_queries_hide_kits(
  edit db: State,
  user: User,
  now: Now,
  query: Query,
  owner_id: Text,
  row: Resident,
) -> ProofOnly<Bool> fails nothing {
  claim result

  if user.role >= Role.forester.rank()
      or owner_id == user.id
      or query is :outing(_) | :days(_, _, _) | :search(_) | :plots | :own_training {
    return proof_only(true)
  }

  before = outcome(() => answer(db, user, now, query))
  db.residents.put(owner_id, row)
  after = outcome(() => answer(db, user, now, query))
  proof_only(identical(before, after))
}

// ## Waiting to be admitted

// This leaves out outings, which nobody is put on until they're admitted, their own book and
// certificates, and `plots.list`, which claims that it counts no partners for them.
pub fn queries_hide_neighbors_until_admitted(
  edit db: State,
  user: User,
  now: Now,
  query: Query,
  neighbor_id: Text,
  name: UserName,
  row: Resident,
) -> ProofOnly<Bool> fails nothing {
  claim result

  if user.role >= Role.forester.rank()
      or not db.waiting.has(user.id)
      or neighbor_id == user.id
      or query is :outings | :outing(_) | :book(_, _) | :own_training | :plots {
    return proof_only(true)
  }

  before = outcome(() => answer(db, user, now, query))
  db.names.put(neighbor_id, name)
  db.residents.put(neighbor_id, row)
  after = outcome(() => answer(db, user, now, query))
  proof_only(identical(before, after))
}

// ## Certificates and messages
// Each of these leaves out the query that shows the caller their own, since a proof can't compare
// two walks of a table. `training.mine` and `access.read_entry` claim what those may show.

pub fn queries_hide_certificates(
  edit db: State,
  user: User,
  now: Now,
  query: Query,
  key: (Text, Text),
  certificate: Private<Certificate>,
) -> ProofOnly<Bool> fails nothing {
  claim result

  if user.role >= Role.forester.rank() or query is :own_training { return proof_only(true) }
  before = outcome(() => answer(db, user, now, query))
  db.certificates.put(key, certificate)
  after = outcome(() => answer(db, user, now, query))
  proof_only(identical(before, after))
}

pub fn queries_hide_messages(
  edit db: State,
  user: User,
  now: Now,
  query: Query,
  key: (Text, Text),
  entry: Private<Entry>,
) -> ProofOnly<Bool> fails nothing {
  claim result

  is_own = query is :outing(id) and db.outings.get(id)?.includes(user.id) == true
  if user.role >= Role.forester.rank() or is_own { return proof_only(true) }
  before = outcome(() => answer(db, user, now, query))
  db.entries.put(key, entry)
  after = outcome(() => answer(db, user, now, query))
  proof_only(identical(before, after))
}
