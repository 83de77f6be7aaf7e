// A protest has one draft, which its jurors share. None of them replaces it without having seen it.
import json
import tasks
import server/scenarios { Reply, TestClient, kill, start }
import ./regatta {
  Regatta, after_two_races, disqualification, official, refusal, revision_in, with_server,
}

with scenarios

// Two jurors, and the path of a new protest's draft.
data Panel { first: TestClient, second: TestClient, path: Text }

fn Panel.new() -> Panel {
  spring = Regatta("Spring")
  _ = spring.enter_race(1, "A B C")
  _ = spring.protest(1, "B")
  second = spring.new_token(official("Second", "jury"))
  Panel { first: spring.jury, second, path: "{spring.path}/protests/1/draft" }
}

fn Panel.save(self, juror: TestClient, reasons: Str, revision: Text? = none) -> Reply {
  var body = json.object().put("reasons", reasons).put("decisions", List<Int>())
  if revision is some(replaced) { body = body.put("revision", replaced) }
  juror.put(@path, body.finish())
}

test "a draft is replaced only by a save that gives its revision" {
  with_server(() => {
    panel = Panel()
    Panel { first, second, path } = panel
    mine = panel.save(first, "Mine")
    refused = panel.save(second, "Yours")
    expect first.get(path).text_at("reasons") == "Mine"
    expect refusal(refused) == "409 stale_revision"
    expect refusal(panel.save(first, "Mine again")) == "409 stale_revision"

    ours = panel.save(second, "Ours", mine.text_at("revision"))
    expect ours.status() == 200 and ours.text_at("revision") != mine.text_at("revision")

    kill()
    start([])
    expect refusal(panel.save(first, "Late", mine.text_at("revision"))) == "409 stale_revision"
    expect first.get(path).body == ours.body

    expect first.delete(path).status() == 204
    expect refusal(panel.save(second, "Gone", ours.text_at("revision"))) == "409 stale_revision"
    expect first.get(path).status() == 404
    expect panel.save(second, "Afresh").status() == 200
  })
}

test "a save's boats are checked before its revision" {
  with_server(() => {
    spring = after_two_races()
    _ = spring.protest(1, "B")
    draft = spring.draft(1, [])
    for (boat, expected) in [("Z", "409 unknown_boat"), ("B", "409 stale_revision")] {
      body = `{"reasons":"Rule 10","revision":"wrong","decisions":[` + disqualification(boat) + "]}"
      expect refusal(spring.jury.put("{spring.path}/protests/1/draft", body)) == expected
    }

    expect spring.read("protests/1/draft").body == draft.body
  })
}

test "of two drafts that are saved at once, the one that's acknowledged is kept" {
  with_server(() => {
    panel = Panel()
    revision = if each(false, true) {
      some(panel.save(panel.first, "Old").text_at("revision"))
    } else {
      none
    }

    jurors = [panel.first, panel.second]
    replies =
      simulate(only: [], () => tasks.map_index(2, at => panel.save(jurors[at], "{at}", revision)))

    expect replies.map(reply => reply.status()).sorted() == [200, 409]
    expect replies.any(reply => reply.body == panel.first.get(panel.path).body)
  })
}

type Juror = Int where 0 <= it <= 1
type Step = read(Juror) | save(Juror) | save_as_new(Juror) | discard(Juror)

// Each juror's `save` gives the revision that they last read or wrote, if any.
test "whatever two jurors do, a save goes through just if they know what it replaces" (
  steps: [Step; 30],
) {
  set_time_limit(120s)
  with_server(() => {
    panel = Panel()
    jurors = [panel.first, panel.second]
    var known = List<Text?>.filled(2, none)
    for at, step in steps {
      before = panel.first.get(panel.path)
      match step {
        :read(juror) => known[juror] = revision_in(jurors[juror].get(panel.path))
        :discard(juror) => _ = jurors[juror].delete(panel.path)
        :save(juror) | :save_as_new(juror) => {
          given = if step is :save(_) { known[juror] } else { none }
          reply = panel.save(jurors[juror], "Step {at}", given)
          after = panel.first.get(panel.path)
          if given == revision_in(before) {
            expect reply.body == after.body and after.text_at("reasons") == "Step {at}"
            expect not known.has(revision_in(reply))
            known[juror] = revision_in(reply)
          } else {
            expect after.body == before.body
            expect refusal(reply) == "409 stale_revision"
          }
        }
      }
    }
  })
}
