// The fields of a form that says what each of a pair took. They fill a parameter named `taken`.
import ../../src/outings { ListedOuting }
import ./layout { Field }
import ./outing_parts { name_in }

// `when` ends each label, to tell apart the forms for several days.
pub view TakenFields(outing: ListedOuting, when: Str = "") {
  // The proposer can change while someone types, and the fields mustn't swap with them.
  live ids = [copy outing.terms.proposer_id, copy outing.partner_id].sorted()

  for i, id in @ids key id {
    portion: HtmlName = if i == 0 { "first" } else { "second" }
    <input type="hidden" name="taken.{portion}.resident_id" value={id}/>
    <Field
      label="Ster taken by {name_in(outing, id)}{when}"
      name="taken.{portion}.steres"
      inputmode="numeric"
      required
    />
  }
}
