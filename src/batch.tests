import server/scenarios { TestClient }
import ./account { joined, signed_in }
import ./answers { reply, seen_by }
import ./batch
import ./desk { delete, take_back }
import ./listing { listed }
import ./main { play }
import ./people { set_account_disabled }
import ./trail { person }

with scenarios

// Each folder's path, with its outcome or the reason that it's left out.
fn previewed(client: TestClient, ids: List<Text>, action: Action) -> List<Text> {
  client.send(Server.batch.preview(ids, action)).map(it => match it.outcome {
    :left_out(reason) => "{it.version.path} {reason}"
    :orphaned => "{it.version.path} orphaned"
    :overruled => "{it.version.path} overruled"
    :waiting => "{it.version.path} waiting"
    :claimed => "{it.version.path} claimed"
    :released => "{it.version.path} released"
    :deleted => "{it.version.path} deleted"
  })
}

// The folders of the ticket's fourth case. Bo's account is disabled.
pub fn left_by_bo(desk: TestClient) -> List<Text> {
  (ann, bo) = (joined("ann"), joined("bo"))
  ids: List<Text> = [
    listed(desk, "/p/a", "bo", "1 TB"),
    listed(desk, "/p/b", "bo", "2 TB"),
    listed(desk, "/p/c", "ann", "4 TB"),
    listed(desk, "/p/d", "cy", "8 TB"),
    listed(desk, "/p/e", "ann", "16 TB"),
  ]

  reply(bo, ids[1], :keep)
  reply(ann, ids[2], :keep)
  reply(ann, ids[4], :refer(person("ann")))
  set_account_disabled(desk, "bo", true)
  ids
}

// Ann has released all three. She has no take-backs left on /p/b, and /p/c is recorded as deleted.
pub fn released_by_ann(desk: TestClient, ann: TestClient) -> List<Text> {
  ids = ["/p/a", "/p/b", "/p/c"].map(path => listed(desk, path))
  for id in ids { reply(ann, id, :release) }
  for _ in 0..5 {
    take_back(ann, ids[1])
    reply(ann, ids[1], :release)
  }

  delete(desk, ids[2])
  ids
}

test "a preview judges each folder once, by its own trail, and saves nothing" {
  play(() => {
    (desk, ann) = (signed_in("admin"), joined("ann"))
    (a, b) = (listed(desk, "/p/a", "ann"), listed(desk, "/p/b", "bo"))
    reply(joined("bo"), b, :refer(person("ann")))
    before = [a, b].map(id => seen_by(ann, id).value)
    expect previewed(ann, [a, b, a], :refer(person("bo"))) == ["/p/a waiting", "/p/b orphaned"]
    expect previewed(ann, [a], :keep) == ["/p/a claimed"]
    expect previewed(ann, [a], :release) == ["/p/a released"]
    expect previewed(desk, [a], :release) == ["/p/a Only ann can answer now."]
    expect previewed(ann, [a], :ask(person("cy"))) == ["/p/a Only the help desk can do that."]
    expect [a, b].map(id => seen_by(ann, id).value) == before
  })
}

test "a redirect's preview leaves out a keeper who is here, and whoever is already asked" {
  play(() => {
    desk = signed_in("admin")
    ids = left_by_bo(desk)
    expect desk.send(Server.batch.preview(ids, :ask(person("admin+x"))))
      .all(it => it.outcome is :left_out(_))
    expect previewed(desk, ids, :ask(person("cy"))) == [
      "/p/a waiting",
      "/p/b overruled",
      "/p/c ann is keeping this folder, and only they can change that.",
      "/p/d cy is already being asked.",
      "/p/e waiting",
    ]
  })
}

test "a preview of taking back leaves out an answer that stands, and a deleted folder" {
  play(() => {
    ann = joined("ann")
    expect previewed(ann, released_by_ann(signed_in("admin"), ann), :take_back) == [
      "/p/a waiting",
      "/p/b You've taken back your answer too often, so this one stands.",
      "/p/c This folder has been deleted.",
    ]
  })
}

test "over 5,000 folders are refused, and one that's chosen twice counts once" {
  play(() => {
    (ann, own) = (joined("ann"), listed(signed_in("admin"), "/p/a"))
    ids = List.filled_by(5_000, n => if n == 0 { copy own } else { "{n}" })
    expect previewed(ann, ids + [own], :keep) == ["/p/a claimed"]
    expect previewed(ann, ids + ["more"], :keep) fails e
      and e.message == "A batch can have up to 5,000 folders, and you've chosen 5,001."
  })
}
