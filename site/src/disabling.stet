// Disabling an account, from the list of people or from the desk's waiting list.
import widgets/dialog
import ../../src/people
import ./decision_buttons { as_own }

pub fn disable(id: Text, name: Text) {
  detail = "They won't be able to sign in, and their coming outings will be cancelled."
  if await dialog.confirm("Disable {name}?", detail: detail, accept: "Yes", is_destructive: true) {
    // This takes someone who is waiting off the desk, which moves the Admit and Verify buttons
    // below them. It's the forester's own doing, so that mustn't stop their next click there.
    await as_own(id, () => await Server.people.set_disabled(id, true))
  }
}
