// Who has joined by themselves, for the forester to admit or disable.
import calls
import widgets/toasts
import ../../src/admission { Waiting }
import ./decision_buttons { DecisionButton, as_own }
import ./disabling { disable }

pub view WaitingList(all: [Waiting]) {
  if all.is_empty() { return }

  <aside class="card stack" style.--gap="0.5rem" aria-label="Waiting to be admitted">
    <h2>"Waiting to be admitted"</h2>
    <p class="muted">"Check that each is who they say, and has no other account."</p>
    <ul class="list">
      for person in all key person.applicant.id { <WaitingRow person={person}/> }
    </ul>
  </aside>
}

view WaitingRow(person: Waiting) {
  live decision = calls.deciding_on(person.applicant)

  fn admit() {
    await as_own(person.applicant.id, () => await Server.admission.admit(@decision.seen))
    toasts.show("{person.email} has been admitted.", kind: :success)
  }

  <li>
    <div class="stack" style.--gap="0.4rem">
      <div class="person">
        <div><strong>{person.applicant.name}</strong><small>{person.email}</small></div>
      </div>
      if person.is_name_shared {
        <p class="alert warning">"Another account has this name."</p>
      }
      <div class="row">
        <DecisionButton class="small" aria-label="Admit {person.email}" on.decide={await admit()}>
          "Admit"
        </DecisionButton>
        <button
          class="small ghost"
          aria-label="Disable {person.email}"
          on.click={await disable(person.applicant.id, person.email)}
        >
          "Disable"
        </button>
      </div>
    </div>
  </li>
}
