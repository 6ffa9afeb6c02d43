// A resident says what training they have, and a forester verifies it.
import calls { Seen }
import fields
import server/backend { Staff, Tx, User }
import server/private_rows { Private }
import /share/kit { Course }
import ./access
import ./account
import ./lapses
import ./roles { Role }
import ./rows/resident { Certificate, Evidence, Reason }
import ./state { State }

pub table Standing | label: Str {
  waiting          | "To be checked"
  verified         | "Verified"
  refused          | "Not accepted"
}

// A decision passes this back, so that nobody verifies a certificate that they haven't read.
pub data Training {
  resident_id: Text,
  name: Text,
  is_admitted: Bool,
  course: Course,
  evidence: Evidence,
  sent: Moment,
  standing: Standing,
  latest_refusal: Text?,  // A refusal or a taking back counts until the training is verified.
}

pub Training is fields.Fields

fn shown(db: State, resident_id: Str, saved: Certificate) -> Training {
  Training {
    resident_id,
    name: account.name_of(db, resident_id),
    is_admitted: db.is_admitted(resident_id),
    course: saved.course,
    evidence: saved.evidence,
    sent: saved.sent,
    standing: standing_of(
      db.resident(resident_id).verified.has(saved.course),
      saved.refusal is not none,
    ),
    latest_refusal: saved.latest_refusal(),
  }
}

table standing_of(is_verified: Bool, is_refused: Bool) -> Standing {
  true  | _     => :verified
  false | true  => :refused
  false | false => :waiting
}

export query mine(user: User, db: State) -> List<Training> {
  claim if succeeds and user.role < Role.forester.rank() {
    every it in result { it.resident_id == user.id }
  }

  readable(db, user, db.certificates.all().under(user.id).values())
}

export query to_review(user: User, db: State) -> List<Training> {
  access.check_forester(user)
  readable(db, user, db.certificates.all().values())
}

fn readable(db: State, user: User, rows: [Private<Certificate>]) -> List<Training> {
  rows.filter_map(stored => {
    saved = try access.read_personal(user, stored)
    if saved.is_withdrawn { none } else { shown(db, stored.owner, saved) }
  })
}

export mutation submit(
  user: User,
  edit db: State,
  edit tx: Tx,
  course: Course,
  evidence: Evidence,
) {
  check_unverified(db, user, course)
  earlier_refusal = access.certificate(db, user, user.id, course)?.latest_refusal()
  certificate = Certificate { course, evidence, sent: tx.now, earlier_refusal }
  db.certificates.put((user.id, course.name), Private(user.id, certificate))
}

export mutation withdraw(user: User, edit db: State, course: Course) {
  check_unverified(db, user, course)
  saved = access.certificate(db, user, user.id, course) else return
  if saved.latest_refusal() is none {
    db.certificates.remove((user.id, course.name))
  } else {
    withdrawn = Certificate { ..saved, is_withdrawn: true }
    db.certificates.put((user.id, course.name), Private(user.id, withdrawn))
  }
}

fn check_unverified(db: State, user: User, course: Course) {
  access.check_resident(user)
  if db.resident(user.id).verified.has(course) {
    fail calls.invalid("That training has been verified, so only the forester can change it.")
  }
}

export mutation verify(user: User, edit db: State, edit tx: Tx, seen: Seen<Training>) {
  review(user, edit db, edit tx, seen, none)
}

// This also takes back a verification.
export mutation refuse(
  user: User,
  edit db: State,
  edit tx: Tx,
  seen: Seen<Training>,
  reason: Reason,
) {
  review(user, edit db, edit tx, seen, reason)
}

fn review(user: User, edit db: State, edit tx: Tx, seen: Seen<Training>, refusal: Text?) {
  (resident_id, course) = (seen.value.resident_id, seen.value.course)
  access.check_may_verify(tx, resident_id)
  withdrawn = calls.not_found("That certificate has been withdrawn.")
  saved = access.certificate(db, user, resident_id, course) else fail withdrawn
  if saved.is_withdrawn { fail withdrawn }

  seen.check_unchanged(shown(db, resident_id, saved))
  db.certificates.put((resident_id, course.name), Private(resident_id, Certificate {
    ..saved,
    refusal,
    earlier_refusal: none,
  }))

  var reviewed = db.resident(resident_id)
  reviewed.verified.retain(other => other != course)
  if refusal is none {
    if not db.is_admitted(resident_id) {
      fail calls.invalid("Admit them before you verify their training.")
    }

    reviewed.verified.push(course)
    reviewed.is_new = false
  }

  lapses.save_resident(edit db, edit tx, resident_id, reviewed)
}
