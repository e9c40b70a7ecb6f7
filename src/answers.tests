import tasks
import server/scenarios { anonymous, kill, start, wait }
import ./account { joined, signed_in }
import ./folders
import ./helpers/requests { listed, reply, seen_by, status_of }
import ./helpers/values { person }
import ./main { play }

with scenarios

test "a question follows its referrals to a keeper" {
  play(() => {
    (desk, ann, bo) = (signed_in("admin"), joined("ann"), joined("bo"))
    id = listed(desk, "/ocean", "ann")
    expect bo.send(Server.folders.one(id)) fails e and e.kind is :not_found
    reply(ann, id, :refer(person("bo")))
    reply(bo, id, :keep)
    expect ann.send(Server.folders.one(id)).standing == :claimed(person("bo"))
  })
}

test "nobody can answer but the person being asked: not staff, an earlier person or a stranger" {
  play(() => {
    (desk, ann) = (signed_in("admin"), joined("ann"))
    id = listed(desk, "/ocean", "ann")
    reply(ann, id, :refer(person("bo")))

    answer: Answer = each(:keep, :release, :refer(person("cy")))
    answering = Server.answers.give(seen_by(desk, id), answer, "")
    for other in [copy desk, ann] {
      expect other.send(answering) fails e and e.message == "Only bo can answer now."
    }

    expect joined("mal").send(answering) fails e and e.kind is :not_found
    expect anonymous().send(answering) fails e and e.kind is :signed_out
    expect desk.send(Server.folders.one(id)).standing == :waiting(person("bo"))
  })
}

test "a referral back orphans the folder, and nobody can answer after that" {
  play(() => {
    (desk, ann, bo) = (signed_in("admin"), joined("ann"), joined("bo"))
    id = listed(desk, "/ocean", "ann")
    reply(ann, id, :refer(person("bo")))
    reply(bo, id, :refer(person("ann")))
    expect status_of(desk, id) == :orphaned
    for member in [ann, bo] {
      expect reply(member, id, :release) fails e
        and e.message == "Nobody is being asked about this folder now."
    }
  })
}

test "of three answers that race, just one is saved" {
  play(() => {
    simulate(only: [], () => {
      ann = joined("ann")
      id = listed(signed_in("admin"), "/ocean", "ann")
      (seen, answers) = (seen_by(ann, id), [Answer.keep, :release, :refer(person("bo"))])
      replies = tasks.map_index(3, i => ann.post_call(Server.answers.give(seen, answers[i], "")))
      expect replies.count(it => it.status() == 200) == 1
      expect ann.send(Server.folders.one(id)).steps.size == 2
    })
  })
}

test "an answer is saved once, even if the server crashes or its disk fails" {
  play(() => {
    ann = joined("ann")
    id = listed(signed_in("admin"), "/ocean", "ann")
    referring = Server.answers.give(seen_by(ann, id), :refer(person("bo")), "")
    same_call = ann.with_header("idempotency-key", "first-answer")
    _ = simulate(() => same_call.post_call(referring))
    same_call.send(referring)
    kill()
    start([])
    after = ann.send(Server.folders.one(id))
    expect after.steps.size == 2 and after.standing == :waiting(person("bo"))
  })
}

test "a year of silence leaves the folder waiting, and a late answer still counts" {
  play(() => {
    _ = joined("ann")
    id = listed(signed_in("admin"), "/ocean", "ann")
    wait(365 * 24h)
    expect status_of(signed_in("admin"), id) == :waiting
    reply(signed_in("ann"), id, :release)
    expect status_of(signed_in("admin"), id) == :released
  })
}
