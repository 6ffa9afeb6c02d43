// Which pairs can work a plot, and which of them suit it best.
import /share/kit { Item, Kit, Tool }

pub fn covers(needs: Kit, one: Kit, other: Kit) -> Bool {
  claim result
    == ((every tool in needs.tools { one.tools.has(tool) or other.tools.has(tool) })
      and (every course in needs.courses { one.courses.has(course) or other.courses.has(course) }))

  needs.tools.all(tool => one.tools.has(tool) or other.tools.has(tool))
    and needs.courses.all(course => one.courses.has(course) or other.courses.has(course))
}

// What the plot requires and neither of the two has.
pub fn missing(needs: Kit, one: Kit, other: Kit = Kit {}) -> List<Item> {
  brought = one.items() + other.items()
  needs.items().filter(need => not brought.has(need))
}

// How many of this tool the pair has beyond what the plot requires. A plot never needs two.
pub fn unneeded(tool: Tool, needs: Kit, one: Kit, other: Kit) -> Int {
  spec owned =
    (if one.tools.has(tool) { 1 } else { 0 }) + (if other.tools.has(tool) { 1 } else { 0 })
  claim result == if needs.tools.has(tool) { max(0, owned - 1) } else { owned }

  surplus(needs.tools.has(tool), one.tools.has(tool), other.tools.has(tool))
}

table surplus(is_needed: Bool, one_has_it: Bool, other_has_it: Bool) -> Int {
  true  | true  | true  => 1
  true  | _     | _     => 0
  false | true  | true  => 2
  false | false | false => 0
  false | _     | _     => 1
}

// All the tools that the two have listed, less one of each that goes to the plot.
pub spec fn left_over(needed: [Tool], one: [Tool], other: [Tool]) -> Int {
  Tool.all.count(tool => one.has(tool))
    + Tool.all.count(tool => other.has(tool))
    - Tool.all.count(tool => needed.has(tool) and (one.has(tool) or other.has(tool)))
}

pub fn unneeded_total(needs: Kit, one: Kit, other: Kit) -> Int {
  claim result == left_over(needs.tools, one.tools, other.tools)

  Tool.all.sum(tool => unneeded(tool, needs, one, other))
}

pub data Worker { id: Text, kit: Kit }

// Returns the neighbors who would supply all that the asker lacks. Those who tie keep their order.
pub fn suggest(needs: Kit, asker: Worker, neighbors: [Worker]) -> List<Worker> {
  // Every suggested pair is two people who cover the plot.
  claim every partner in result {
    partner.id != asker.id and covers(needs, asker.kit, partner.kit)
  }

  // Nobody who would do is left out, and nobody is made up or repeated.
  claim is_permutation(
    result,
    neighbors.filter(it => it.id != asker.id and covers(needs, asker.kit, it.kit)),
  )

  // Pairs that tie up the fewest unneeded tools come first.
  claim every i in 1..result.size {
    unneeded_total(needs, asker.kit, result[i - 1].kit)
      <= unneeded_total(needs, asker.kit, result[i].kit)
  }

  // Two untrained people are never sent to a plot that takes training.
  claim every partner in result {
    every course in needs.courses {
      asker.kit.courses.has(course) or partner.kit.courses.has(course)
    }
  }

  var partners = neighbors.filter(it => it.id != asker.id and covers(needs, asker.kit, it.kit))
  partners.sort_by(partner => unneeded_total(needs, asker.kit, partner.kit))
  partners
}
