// The four statuses. A folder has just one of them at a time.

pub table Status | label: Str | meaning: Str {
  claimed        | "Claimed"  | "Someone is keeping it"
  released       | "Released" | "It can go"
  waiting        | "Waiting"  | "Someone is being asked"
  orphaned       | "Orphaned" | "Nobody is left to ask"
}
