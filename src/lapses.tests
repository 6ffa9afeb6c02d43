import calls { Edit }
import tasks
import server/scenarios { wait }
import ./fixtures/accounts { invited }
import ./fixtures/cast { Cast, march }
import ./fixtures/turns { Mishap, cause }
import ./main { play }
import ./planning
import ./rows/resident { Profile }
import ./training

with scenarios

test "coming outings are cancelled when they stop being workable, and past ones are left" {
  play(() => {
    cast = Cast()
    ids = [cast.approved(1), cast.approved(3), cast.agreed(4), cast.proposed(5)]
    wait(24h)
    cause(cast, each(Mishap.all))
    expect ids.map(id => cast.stage(id)) == [:overdue, :cancelled, :cancelled, :cancelled]
  })
}

test "an approval is withdrawn on its very day too" {
  play(() => {
    cast = Cast()
    id = cast.approved(1)
    cause(cast, :training_revoked)
    expect cast.stage(id) is :cancelled
  })
}

test "an outing stands while the pair still covers the plot, whoever brings what" {
  play(() => {
    cast = Cast()
    id = cast.approved(6)
    cast.beni.set_tools([:chainsaw, :trailer])
    cast.anna.set_profile(Profile { tools: [], is_looking: false })
    cast.edit_plot(last_day: march(6))
    expect cast.stage(id) is :approved
  })
}

test "training that's taken back as an outing is approved never leaves the approval standing" {
  play(() => {
    cast = Cast()
    id = cast.agreed(6)
    deputy = invited("deputy", :forester).0
    racing = [
      cast.forester.new_call(Server.planning.approve(cast.seen(id))),
      deputy.new_call(Server.training.refuse(cast.beni.certificate(:chainsaw), "Forged")),
    ]
    simulate(only: [], () => {
      replies = tasks.map_index(2, i => racing[i].send())
      expect replies[0].status() == 200 or replies[0].contains("changed_elsewhere")
      expect replies[1].status() == 200 and cast.stage(id) is :cancelled
    })
  })
}
