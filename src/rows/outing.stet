// Two residents' day on a plot, as it's saved.
import time { Date }
import server/store
import /share/stage { Stage }
import /share/wood { Haul, Price, Split, Steres }
import ./report { Report }

// An outing goes from proposed to agreed, approved and done, unless it's called off on the way.
// - `is_open`: something more can happen to it.
// - `is_booked`: it holds its day, for the two people and for the plot.
pub table Status | is_open: Bool | is_booked: Bool {
  proposed       | true          | false
  agreed         | true          | true
  approved       | true          | true
  done           | false         | true
  declined       | false         | false
  rejected       | false         | false
  cancelled      | false         | false
}

// The rules and the mutations both go by those columns, so these say what the rules need of them.
claim every status: Status {
  status.is_open == (status is :proposed | :agreed | :approved)
}

claim every status: Status { status.is_booked == (status is :agreed | :approved | :done) }

// The proposer is whichever of the two named the day and the shares, and the partner is the one who
// has to agree.
pub data Outing {
  plot_id: Text,
  day: Date,
  proposer_id: Text,
  partner_id: Text,
  status: Status = :proposed,
  shares: Split? = none,  // none if it was proposed before there were shares
  price: Price = 0,
  report: Report? = none,  // none until it's done
}

pub Outing is store.Row {
  version = 2

  fn upgrade(take old: OutingV1) -> Outing {
    OutingV1 { plot_id, day, proposer_id, partner_id, status, hauled } = take old
    report: Report? = if status is :done { Report { haul: :undivided(hauled) } } else { none }
    Outing { plot_id, day, proposer_id, partner_id, status, report }
  }
}

data OutingV1 {
  plot_id: Text,
  day: Date,
  proposer_id: Text,
  partner_id: Text,
  status: Status = :proposed,
  hauled: Steres = 0,
}

pub OutingV1 is store.Row

pub fn Outing.includes(self, id: Str) -> Bool {
  claim result == (id == @proposer_id or id == @partner_id)

  @proposer_id == id or @partner_id == id
}

pub fn Outing.other_than(self, id: Str) -> Text {
  if @proposer_id == id { @partner_id } else { @proposer_id }
}

pub fn Outing.is_coming(self, today: Date) -> Bool { @status.is_open and today <= @day }

pub fn Outing.stage(self, today: Date) -> Stage {
  match @status {
    :proposed | :agreed if @day < today => :expired
    :approved if @day < today => :overdue
    :approved if @day == today => :under_way
    :proposed => :proposed
    :agreed => :agreed
    :approved => :approved
    :done => :done
    :declined => :declined
    :rejected => :rejected
    :cancelled => :cancelled
  }
}

pub data OutingIndexes {
  person: store.Index<Text>,
  plot: store.Index<Text>,
  booked_person: store.Index<(Text, Date)>,
  booked_plot: store.Index<(Text, Date)>,
}

pub OutingIndexes is store.Indexes<Text, Outing> {
  fn add_keys(edit self, _id: Text, outing: Outing) {
    @person.add(outing.proposer_id)
    @person.add(outing.partner_id)
    @plot.add(outing.plot_id)
    if not outing.status.is_booked { return }

    // The store refuses any change that would book a person or a plot twice on one day.
    @booked_person.add_unique((outing.proposer_id, outing.day))
    @booked_person.add_unique((outing.partner_id, outing.day))
    @booked_plot.add_unique((outing.plot_id, outing.day))
  }
}

pub type Message = Text
  where not it.is_blank() and it.char_count() <= 1_000, "Write up to 1,000 characters."

// `proposed`, `returned` and `returned_from` are only in histories from before there were shares.
pub type Event =
  | proposed(day: Date)
  | agreed
  | approved
  | called_off(reason: Text)
  | lapsed(reason: Text)
  | returned(hauled: Int)
  | returned_from(voided_day: Date, hauled: Int)
  | wrote(text: Text)
  | offered(day: Date, shares: Split, price: Price)
  | reported(day: Date, taken: Split)
  | corrected(day: Date, was: Haul, taken: Split, reason: Text)
  | brought_back(status: Status)

// One line of an outing's history.
pub data Entry { at: Moment, author_id: Text, event: Event }
