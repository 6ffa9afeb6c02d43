const needs = Kit { tools: [:chainsaw, :trailer], courses: [:chainsaw] }
const anna = Worker { id: "anna", kit: Kit { tools: [:trailer] } }

fn trained(id: Str, tools: List<Tool>) -> Worker {
  Worker { id, kit: Kit { tools, courses: [:chainsaw] } }
}

fn suggested(asker: Worker, neighbors: [Worker]) -> List<Text> {
  suggest(needs, asker, neighbors).map(partner => copy partner.id)
}

test "a partner has to supply everything, and the leanest pair comes first" {
  neighbors = [
    trained("farmer", [:chainsaw, :tractor, :winch]),
    trained("second trailer", [:chainsaw, :trailer]),
    trained("no saw", []),
    Worker { id: "untrained", kit: Kit { tools: [:chainsaw] } },
    trained("exact", [:chainsaw]),
  ]
  expect suggested(anna, neighbors) == ["exact", "second trailer", "farmer"]
}

test "extra training isn't held against anyone, and a tie keeps its order" {
  medic = Worker { id: "medic", kit: Kit { tools: [:chainsaw], courses: [:first_aid, :chainsaw] } }
  expect suggested(anna, [medic, trained("exact", [:chainsaw])]) == ["medic", "exact"]
}

test "someone who lacks nothing still needs another person, and anyone will do" {
  complete = trained("complete", [:chainsaw, :trailer])
  expect suggested(complete, []).is_empty() and suggested(complete, [complete]).is_empty()
  expect suggested(complete, [Worker { id: "helper", kit: Kit {} }]) == ["helper"]
}

test "a pair covers a plot just when nothing is named as missing" (
  wanted: Kit,
  one: Kit,
  other: Kit,
) {
  expect covers(wanted, one, other) == missing(wanted, one, other).is_empty()
}

test "the unneeded tools are those left in the yard after loading up" (
  wanted: Kit,
  one: Kit,
  other: Kit,
) {
  var yard = one.tidied().tools + other.tidied().tools
  for tool in wanted.tidied().tools {
    if yard.find(tool) is some(place) { _ = yard.remove(place) }
  }

  expect unneeded_total(wanted, one, other) == yard.size
}
