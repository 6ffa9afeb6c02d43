// A resident's own courses, and what the forester has said about each.
import widgets/dialog
import ../../share/kit { Course }
import ../../src/training { Training }
import ./layout { Field }
import ./training_parts { StandingBadge }

pub view OwnTraining(all: [Training]) {
  <aside class="card stack">
    <hgroup>
      <h2>"Training"</h2><p>"It counts once the forester has seen your certificate."</p>
    </hgroup>
    <ul class="list courses">
      for course in Course.all {
        <CourseRow course={course} sent={all.first_where(it => it.course == course)}/>
      }
    </ul>
  </aside>
}

view CourseRow(course: Course, sent: Training?) {
  var is_sending = false

  <li>
    <div class="stack" style.--gap="0.4rem">
      <div class="row">
        <strong>{course.label}</strong>
        <span class="end">
          if sent is some(certificate) {
            <StandingBadge standing={certificate.standing}/>
          } else {
            <button class="small" aria-label="Add {course.label}" on.click={@is_sending = true}>
              "Add"
            </button>
          }
        </span>
      </div>
      if sent is some(certificate) {
        <p class="muted prose">{certificate.evidence}</p>
        if certificate.standing is :refused and certificate.latest_refusal is some(reason) {
          <p class="prose">"The forester says: {reason}"</p>
        }
        if certificate.standing is not :verified {
          <div class="row">
            <button class="small" aria-label="Change {course.label}" on.click={@is_sending = true}>
              "Change"
            </button>
            <button
              class="small ghost"
              aria-label="Withdraw {course.label}"
              on.click={await Server.training.withdraw(course)}
            >
              "Withdraw"
            </button>
          </div>
        }
      }
    </div>
    if @is_sending {
      <CertificateDialog
        course={course}
        evidence={sent?.evidence else ""}
        on.close={@is_sending = false}
      />
    }
  </li>
}

view CertificateDialog(course: Course, evidence: Str, on.close) {
  <dialog.Dialog aria-label="Your certificate" on.close={on.close()}>
    // allow(unchecked-edit): only its owner sends this, and a verified one is never replaced.
    <form
      on.submit={
        await Server.training.submit(course, form)
        on.close()
      }
    >
      <h2>{course.label}</h2>
      <p class="muted">"The forester may ask to see the original."</p>
      <Field label="Who issued it, and when?" name="evidence" value={evidence} required/>
      <footer>
        <button type="button" on.click={on.close()}>"Cancel"</button>
        <button class="primary">"Send to the forester"</button>
      </footer>
    </form>
  </dialog.Dialog>
}
