// The plots, people and outings that the scenes start from. A scene begins on Monday, March 1,
// 2027.
import calls { Edit, Seen }
import time { Date }
import server/scenarios { TestClient }
import /share/kit { Course, Kit, Tool }
import /share/stage { Stage }
import /share/wood { Price, Split, Steres }
import ./account { signed_in }
import ./admission { admitted }
import ./outings { ListedOuting, Terms }
import ./partners
import ./people { id_of }
import ./planning { Offer }
import ./plots { Reopened }
import ./profiles
import ./reports { ReportedDay }
import ./rows/plot { PlotDetails }
import ./rows/resident { Profile }
import ./training { Training }

pub fn march(day: Int) -> Date { Date.of(2027, 3, day) else panic("March has no such day") }

pub fn beeches() -> PlotDetails {
  needs = Kit { tools: [:chainsaw, :trailer], courses: [:chainsaw] }
  PlotDetails { name: "Buchenhang", steres: 10, last_day: march(31), needs, price: 32.50 }
}

pub data Neighbor { id: Text, client: TestClient }

pub fn Neighbor.set_profile(self, profile: Profile) {
  _ = @client.send(Server.profiles.save(Edit.of(@client.send(Server.profiles.mine()), profile)))
}

pub fn Neighbor.set_tools(self, tools: List<Tool>) {
  @set_profile(Profile { tools, free_days: [:saturday] })
}

pub fn Neighbor.certificate(self, course: Course) -> Seen<Training> {
  Seen.of(@client.send(Server.training.mine()).first_where(it => it.course == course) else never)
}

pub fn Neighbor.new(
  forester: TestClient,
  name: Str,
  tools: List<Tool>,
  courses: List<Course>,
) -> Neighbor {
  client = admitted(forester, name)
  neighbor = Neighbor { id: id_of(forester, name), client }
  neighbor.set_tools(tools)
  for course in courses {
    neighbor.client.send(Server.training.submit(course, "Kelheim, 2025"))
    forester.send(Server.training.verify(neighbor.certificate(course)))
  }

  neighbor
}

// Anna has a trailer, and Beni has a saw and the training, which is just what the beeches take.
pub data Cast { forester: TestClient, plot_id: Text, anna: Neighbor, beni: Neighbor }

pub fn Cast.new() -> Cast {
  forester = signed_in("forester")
  Cast {
    forester,
    plot_id: forester.send(Server.plots.add(beeches())),
    anna: Neighbor(forester, "anna", [:trailer], []),
    beni: Neighbor(forester, "beni", [:chainsaw], [:chainsaw]),
  }
}

// Adds a resident, whose training is verified.
pub fn Cast.add(self, name: Str, tools: List<Tool>, courses: List<Course>) -> Neighbor {
  Neighbor(@forester, name, tools, courses)
}

pub fn Cast.suggested_to(self, asker: Neighbor) -> List<Text> {
  search = asker.client.send(Server.partners.search(@plot_id)) else never
  search.partners.map(partner => copy partner.name)
}

pub fn Cast.edit_plot(self, steres: Steres = 10, price: Price = 32.50) {
  saved = @forester.send(Server.plots.one(@plot_id)).details
  edited = PlotDetails { ..saved, steres, price }
  _ = @forester.send(Server.plots.update(@plot_id, Edit.of(saved, edited)))
}

pub fn Cast.seen_switches(self) -> Seen<Int> {
  Seen.of(@forester.send(Server.plots.one(@plot_id)).switches)
}

pub fn Cast.set_closed(self, is_closed: Bool) -> List<Reopened>? {
  @forester.send(Server.plots.set_closed(@plot_id, is_closed, @seen_switches()))
}

pub fn Cast.close(self) { _ = @set_closed(true) }
pub fn Cast.reopen(self) -> List<Reopened>? { @set_closed(false) }

// Ster for each of two people. In an offer, the first is for whoever makes it.
pub type Figures = (Steres, Steres)

pub fn offer(day: Int, shares: Figures = (1, 0)) -> Offer {
  Offer { day: march(day), own_share: shares.0, other_share: shares.1 }
}

pub fn at_price(price: Price = 32.50) -> Seen<Price> { Seen.of(price) }

// ## Outings
// Each of these is on the beeches, on a day in March, and returns the outing's id.

pub fn Cast.propose(
  self,
  proposer: Neighbor,
  partner: Neighbor,
  day: Int,
  shares: Figures = (1, 0),
) -> Text {
  proposer.client.send(
    Server.planning.propose(@plot_id, partner.id, offer(day, shares: shares), at_price())
  )
}

pub fn Cast.proposed(self, day: Int, shares: Figures = (1, 0)) -> Text {
  @propose(@anna, @beni, day, shares: shares)
}

pub fn Cast.agreed(self, day: Int, shares: Figures = (1, 0)) -> Text {
  id = @proposed(day, shares: shares)
  @beni.client.send(Server.planning.accept(@seen(id)))
  id
}

pub fn Cast.approved(self, day: Int, shares: Figures = (1, 0)) -> Text {
  id = @agreed(day, shares: shares)
  @forester.send(Server.planning.approve(@seen(id)))
  id
}

fn Cast.outing(self, id: Str) -> ListedOuting {
  @forester.send(Server.outings.list()).first_where(it => it.terms.id == id) else never
}

pub fn Cast.seen(self, id: Str) -> Seen<Terms> { Seen.of(@outing(id).terms) }
pub fn Cast.stage(self, id: Str) -> Stage { @outing(id).stage }

// Anna's and then Beni's.
pub fn Cast.split(self, figures: Figures) -> Split {
  Split(@anna.id, figures.0, @beni.id, figures.1)
}

// The outing's first report, as the forester is shown it.
pub fn Cast.seen_report(self, id: Str) -> Seen<ReportedDay> {
  Seen.of(@forester.send(Server.outings.one(id)).reports[0])
}

pub fn Cast.correct(self, id: Str, figures: Figures) {
  @forester.send(Server.reports.correct(@seen_report(id), @split(figures), "Typing slip"))
}
