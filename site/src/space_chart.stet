// The space under each status, as one bar and as figures that lead to the folders.
import ../../share/space
import ../../share/status { Status }
import ../../src/totals { Tally, Totals }

fn tally_of(totals: Totals, status: Status) -> Tally {
  match status {
    :claimed => totals.claimed
    :released => totals.released
    :waiting => totals.waiting
    :orphaned => totals.orphaned
  }
}

pub fn whole(totals: Totals) -> Tally {
  Tally {
    folders: Status.all.sum(status => tally_of(totals, status).folders),
    megabytes: Status.all.sum(status => tally_of(totals, status).megabytes),
  }
}

// The percentage of all the space that has one of these statuses.
fn share_of(totals: Totals, statuses: [Status]) -> F64 {
  part = statuses.sum(status => tally_of(totals, status).megabytes)
  100.0 * F64(part) / F64(whole(totals).megabytes)
}

pub view SpaceChart(totals: Totals) {
  // The figures below say the same, so a screen reader skips the bar.
  <svg class="bar" aria-hidden="true">
    for i, status in Status.all if tally_of(totals, status).megabytes > 0 key i {
      (start, share) = (share_of(totals, Status.all[..i]), share_of(totals, [status]))
      <rect
        class="is-{status.name}"
        x="{start.to_fixed(2)}%"
        width="{share.to_fixed(2)}%"
        height="100%"
      />
      if share >= 10.0 {
        <text x="{(start + share / 2.0).to_fixed(2)}%" y="50%">"{share.to_fixed(0)}%"</text>
      }
    }
  </svg>
  <div class="figures">
    for status in Status.all {
      tally = tally_of(totals, status)
      <a class="figure is-{status.name}" href="/folders?filter=status:{status.name}">
        <span class="name">{status.label}</span>
        <strong>{space.rounded(tally.megabytes)}</strong>
        <span class="count">{tally.folders.with_noun("folder", "folders")}</span>
        <small class="muted">{status.meaning}</small>
      </a>
    }
  </div>
}
