// history.tests has faults in the middle of a write. This has one just after each kind of write.
import server/scenarios { Reply, power_loss, start }
import ./regatta { Regatta, official, operator, penalty, timed, with_server }

// All that can be read of the series.
fn Regatta.contents(self) -> List<Text> {
  routes = [
    "", "/boats", "/penalties", "/races", "/protests", "/protests/1/draft", "/standings",
    "/history", "/history/1",
  ]
  routes.map(route => @jury.get("{@path}{route}").body)
    + [@organizer.get("{@path}/tokens").body, operator().get("/series").body]
}

fn Regatta.outlasts_power_loss(self, write: fn() -> Reply) {
  before = @contents()
  expect 200 <= write().status() <= 204
  acknowledged = @contents()
  expect acknowledged != before

  power_loss()
  start([])
  expect @contents() == acknowledged
}

test "each kind of write outlasts a power failure that comes just after its reply" with scenarios {
  with_server(() => {
    spring = Regatta("Spring")
    Regatta { path, organizer, committee, jury, .. } = spring
    spare = organizer.post("{path}/tokens", official("Spare", "jury")).text_at("id")

    spring.outlasts_power_loss(() => operator().post("/series", `{"name":"Fall"}`))
    spring.outlasts_power_loss(() => operator().post("{path}/organizers", `{"name":"Olga"}`))
    spring.outlasts_power_loss(() => organizer.post("{path}/tokens", official("Second", "jury")))
    spring.outlasts_power_loss(() => organizer.delete("{path}/tokens/{spare}"))
    spring.outlasts_power_loss(() => organizer.patch(path, `{"discards":[{"races":2,"count":1}]}`))
    spring.outlasts_power_loss(() => spring.set_penalty("SCP", `{"points":2}`))
    spring.outlasts_power_loss(() => spring.enter_race(1, "B A C"))
    spring.outlasts_power_loss(() => organizer.put("{path}/boats/D", `{"name":"Dunlin"}`))
    spring.outlasts_power_loss(() => spring.rate("D", 1, `{"factor":1.012}`))
    spring.outlasts_power_loss(() => organizer.delete("{path}/boats/D"))
    _ = spring.rate("A", 1, `{"yardstick":1100}`)
    spring.outlasts_power_loss(() => spring.time_race(2, "14:00:00", [timed("A", "15:00:00", 3)]))
    spring.outlasts_power_loss(() => spring.protest(1, "B"))
    spring.outlasts_power_loss(() => spring.draft(1, []))
    spring.outlasts_power_loss(() => jury.delete("{path}/protests/1/draft"))
    spring.outlasts_power_loss(() => spring.rule(1, [penalty("B", "SCP")]))
    spring.outlasts_power_loss(() => spring.reopen(1))
    _ = spring.protest(1, "C")
    spring.outlasts_power_loss(() => spring.withdraw(2, spring.competitor))
    spring.outlasts_power_loss(() => spring.abandon(1))
    spring.outlasts_power_loss(() => spring.restore(1))
  })
}
