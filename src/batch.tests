import tasks
import server/scenarios { TestClient, checkpoint, kill, start, wait }
import ./account { joined, signed_in }
import ./batch
import ./folders
import ./helpers/mail { last_mail_to, mails_to }
import ./helpers/requests {
  PreviewedBatch, confirm_batch, correct, listed, megabytes_by_status, previewed_batch, redirect,
  reply, seen_by, status_of, step_counts, take_back,
}
import ./helpers/surveys { left_by_bo, released_by_ann }
import ./helpers/values { details, person }
import ./listing
import ./main { play }
import ./people { invited, set_account_disabled }

with scenarios

const stale_preview = "changed_elsewhere"

// Each folder's path, with its outcome or the reason that it's left out.
fn previewed(client: TestClient, ids: List<Text>, action: Action) -> List<Text> {
  client.send(Server.batch.preview(ids, action)).map(it => match it.outcome {
    :left_out(reason) => "{it.version.path} {reason}"
    :orphaned => "{it.version.path} orphaned"
    :overruled => "{it.version.path} overruled"
    :waiting => "{it.version.path} waiting"
    :claimed => "{it.version.path} claimed"
    :released => "{it.version.path} released"
    :deleted => "{it.version.path} deleted"
  })
}

test "a preview judges each folder once, by its own trail, and saves nothing" {
  play(() => {
    (desk, ann) = (signed_in("admin"), joined("ann"))
    (a, b) = (listed(desk, "/p/a", "ann"), listed(desk, "/p/b", "bo"))
    reply(joined("bo"), b, :refer(person("ann")))
    before = [a, b].map(id => seen_by(ann, id).value)
    expect previewed(ann, [a, b, a], :refer(person("bo"))) == ["/p/a waiting", "/p/b orphaned"]
    expect previewed(ann, [a], :keep) == ["/p/a claimed"]
    expect previewed(ann, [a], :release) == ["/p/a released"]
    expect previewed(desk, [a], :release) == ["/p/a Only ann can answer now."]
    expect previewed(ann, [a], :ask(person("cy"))) == ["/p/a Only the help desk can do that."]
    expect [a, b].map(id => seen_by(ann, id).value) == before
  })
}

test "a redirect's preview leaves out a keeper who is here, and whoever is already asked" {
  play(() => {
    desk = signed_in("admin")
    ids = left_by_bo(desk)
    expect desk.send(Server.batch.preview(ids, :ask(person("admin+x"))))
      .all(it => it.outcome is :left_out(_))
    expect previewed(desk, ids, :ask(person("cy"))) == [
      "/p/a waiting",
      "/p/b overruled",
      "/p/c ann is keeping this folder, and only they can change that.",
      "/p/d cy is already being asked.",
      "/p/e waiting",
    ]
  })
}

test "a preview of taking back leaves out an answer that stands, and a deleted folder" {
  play(() => {
    ann = joined("ann")
    expect previewed(ann, released_by_ann(signed_in("admin"), ann), :take_back) == [
      "/p/a waiting",
      "/p/b You've taken back your answer too often, so this one stands.",
      "/p/c This folder has been deleted.",
    ]
  })
}

test "over 5,000 folders are refused, and one that's chosen twice counts once" {
  play(() => {
    (ann, own) = (joined("ann"), listed(signed_in("admin"), "/p/a"))
    ids = List.filled_by(5_000, n => if n == 0 { copy own } else { "{n}" })
    expect previewed(ann, ids + [own], :keep) == ["/p/a claimed"]
    expect previewed(ann, ids + ["more"], :keep) fails e
      and e.message == "A batch can have up to 5,000 folders, and you've chosen 5,001."

    [real] = previewed_batch(ann, [own], :keep).verdicts else never
    forged = (ids + ["more"]).map(id => Verdict { ..real, version: Version { ..real.version, id } })
    expect confirm_batch(ann, PreviewedBatch { action: :keep, verdicts: forged }) fails e
      and e.message.contains("up to 5,000")
    confirm_batch(ann, PreviewedBatch { action: :keep, verdicts: List.filled(5_001, real) })
    expect step_counts(ann, [own]) == [2]
  })
}

test "a batch that's confirmed twice gives each folder one step, with the note" {
  play(() => {
    (desk, ann) = (signed_in("admin"), joined("ann"))
    ids: List<Text> = [listed(desk, "/a", size: "1 TB"), listed(desk, "/b", size: "2 TB")]
    _ = listed(desk, "/c", size: "4 TB")
    releasing = previewed_batch(ann, ids, :release).confirmation("Published")
    ann.send(releasing)
    expect ann.send(releasing) fails e and e.code == stale_preview

    // An old confirmation can't undo a later change of mind.
    take_back(ann, ids[0])
    take_back(ann, ids[1])
    expect ann.send(releasing) fails e and e.code == stale_preview
    for id in ids {
      expect ann.send(Server.folders.one(id)).steps.map(it => it.note) == ["", "Published", ""]
    }
  })
}

test "a redirect mails the lead once for the lot, and each overruled keeper once" {
  play(() => {
    desk = signed_in("admin")
    ids = left_by_bo(desk)
    expect confirm_batch(desk, previewed_batch(desk, ids, :ask(person("admin+x")))) fails e
      and e.message == "There's nothing to confirm."
    wait(1h)

    since = checkpoint()
    confirm_batch(desk, previewed_batch(desk, ids, :ask(person("cy"))))
    expect megabytes_by_status(desk) == [4_000_000, 0, 27_000_000, 0]
    wait(24h)
    expect ["ann", "bo", "cy"].map(name => mails_to(name, since)) == [0, 1, 1]
    paths = ["/p/a", "/p/b", "/p/c", "/p/d", "/p/e"]
    (to_bo, to_cy) = (last_mail_to("bo", since), last_mail_to("cy", since))
    expect paths.filter(path => to_cy.contains(path)) == ["/p/a", "/p/b", "/p/d", "/p/e"]
    expect paths.filter(path => to_bo.contains(path)) == ["/p/b"]
    expect to_bo.contains("Admin of") and to_bo.contains("cy (cy@example.com) is now being asked")
  })
}

test "each keeper's mail counts just their own folders, and names the 20 largest" {
  play(() => {
    (desk, ann, bo) = (signed_in("admin"), joined("ann"), joined("bo"))
    runs = List.filled_by(23, n => listed(desk, "/run-{n + 1}", "bo", "{n + 1} GB"))
    stars = listed(desk, "/stars", "ann")
    confirm_batch(bo, previewed_batch(bo, runs, :keep))
    reply(ann, stars, :keep)
    for keeper in ["ann", "bo"] { set_account_disabled(desk, keeper, true) }
    wait(1h)

    since = checkpoint()
    desk.send(
      previewed_batch(desk, runs + [stars], :ask(person("cy"))).confirmation("Buy my pills")
    )
    wait(30 * 24h)
    expect mails_to("ann", since) == 1 and mails_to("bo", since) == 1
    (to_ann, to_bo) = (last_mail_to("ann", since), last_mail_to("bo", since))
    expect to_ann.contains("about 1 folder ") and not to_ann.contains("/run")
    expect to_bo.contains("about 23 folders") and to_bo.contains("and 3 more")
    expect to_bo.lines().filter(line => line.starts_with("  /")).join("")
      == List.filled_by(20, n => "  /run-{23 - n} ({23 - n} GB)").join("")
    expect not to_bo.contains("pills")
  })
}

test "nothing is saved or mailed if a keeper has been enabled since the preview" {
  play(() => {
    desk = signed_in("admin")
    ids = left_by_bo(desk)
    (asking, before) = (previewed_batch(desk, ids, :ask(person("cy"))), step_counts(desk, ids))
    set_account_disabled(desk, "bo", false)
    wait(1h)

    since = checkpoint()
    expect confirm_batch(desk, asking) fails e and e.code == stale_preview
    wait(24h)
    expect step_counts(desk, ids) == before
    expect ["bo", "cy"].map(name => mails_to(name, since)) == [0, 0]
  })
}

test "nothing is saved if a folder has been corrected, redirected or removed since the preview" {
  play(() => {
    (desk, ann) = (signed_in("admin"), joined("ann"))
    (a, b) = (listed(desk, "/p/a"), listed(desk, "/p/b"))
    (releasing, seen) = (previewed_batch(ann, [a, b], :release), seen_by(desk, b))
    match each(0..3) {
      0 => correct(desk, b, details("9 TB"))
      1 => {
        redirect(desk, b, "cy")
        redirect(desk, b, "ann")
      }
      else => desk.send(Server.listing.remove(seen))
    }

    expect confirm_batch(ann, releasing) fails e and e.code == stale_preview
    expect megabytes_by_status(desk)[1] == 0 and step_counts(desk, [a]) == [1]
  })
}

test "one action's preview doesn't confirm another that would end differently" {
  play(() => {
    ann = joined("ann")
    keeping = previewed_batch(ann, [listed(signed_in("admin"), "/p/a")], :keep)
    expect confirm_batch(ann, PreviewedBatch { ..keeping, action: :release }) fails e
      and e.code == stale_preview
  })
}

test "someone who is no longer staff can't confirm what they previewed" {
  play(() => {
    (admin, (clerk, clerk_id)) = (signed_in("admin"), invited("clerk", :staff))
    id = listed(admin, "/p/a", "clerk")
    reply(clerk, id, :release)
    deleting = previewed_batch(clerk, [id], :delete)
    admin.send(Server.people.set_role(clerk_id, :member))
    expect confirm_batch(signed_in("clerk"), deleting) fails e and e.code == stale_preview
  })
}

test "taking back changes only what's allowed, costs one take-back, and mails nobody" {
  play(() => {
    (desk, ann) = (signed_in("admin"), joined("ann"))
    ids = released_by_ann(desk, ann)
    wait(1h)

    since = checkpoint()
    confirm_batch(ann, previewed_batch(ann, ids, :take_back))
    expect ids.map(id => status_of(desk, id)) == [:waiting, :released, :released]
    wait(30 * 24h)
    expect mails_to("ann", since) == 0

    back = signed_in("ann")
    for left in reverse 0..=4 {
      reply(back, ids[0], :release)
      expect (take_back(back, ids[0]) succeeds) == (left > 0)
    }
  })
}

test "a stranger is told just what a folder that isn't listed would bring" {
  play(() => {
    (desk, ann, cy) = (signed_in("admin"), joined("ann"), joined("cy"))
    id = listed(desk, "/p/a")
    reply(ann, id, :release)
    action: Action =
      each(:keep, :release, :refer(person("bo")), :take_back, :ask(person("bo")), :delete)
    expect previewed(cy, [id], action) == [] and previewed(cy, ["nothing"], action) == []

    real = Verdict { version: seen_by(ann, id).value, outcome: each(Outcome.waiting, :deleted) }
    unlisted = Verdict { ..real, version: Version { ..real.version, id: "nothing" } }
    told = [real, unlisted].map(
      it => cy.post_call(PreviewedBatch { action, verdicts: [it] }.confirmation())
    )
    expect told[0].status() == 400 and told[0].body == told[1].body
    expect step_counts(desk, [id]) == [2]
  })
}

test "of batches that race for one folder, just one is saved, and all of it" {
  play(() => {
    simulate(only: [], () => {
      (desk, ann) = (signed_in("admin"), joined("ann"))
      ids = ["/shared", "/a", "/b", "/c"].map(path => listed(desk, path))
      clients = [copy ann, copy ann, copy desk]
      actions = [Action.keep, :release, :ask(person("bo"))]
      batches =
        List.filled_by(3, i => previewed_batch(clients[i], [ids[i + 1], ids[0]], actions[i]))
      are_saved =
        tasks.map_index(3, i => clients[i].post_call(batches[i].confirmation()).status() == 200)
      expect are_saved.count(it => it) == 1
      expect step_counts(desk, ids) == [2] + are_saved.map(it => if it { 2 } else { 1 })
    })
  })
}

test "a batch is saved whole or not at all, even if the server crashes or its disk fails" {
  play(() => {
    (desk, ann) = (signed_in("admin"), joined("ann"))
    ids = ["/a", "/b", "/c"].map(path => listed(desk, path))
    keeping = previewed_batch(ann, ids, :keep).confirmation()
    same_call = ann.with_header("idempotency-key", "first-batch")
    _ = simulate(() => same_call.post_call(keeping))
    expect step_counts(desk, ids) is [1, 1, 1] | [2, 2, 2]
    same_call.send(keeping)
    kill()
    start([])
    expect step_counts(desk, ids) == [2, 2, 2]
  })
}
