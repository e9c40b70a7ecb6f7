// What a batch would do, in a group for each outcome.
import locale
import ../../share/refusals
import ../../share/space
import ../../src/batch { Action, Outcome, Verdict }
import ../../src/summary { Pick }
import ../../src/unmailed { UnmailedKeeper }
import ./forms { DeletionWarning, ReleaseWarning }
import ./parts { PathText }
import ./unmailed_warning

// `changed` is none at first. After a refusal, it has the folders that the last preview had wrong.
pub data Preview {
  action: Action,
  chosen: List<Pick>,
  verdicts: List<Verdict>,
  changed: Set<Text>? = none,
  unmailed_keepers: List<UnmailedKeeper> = [],  // These are fetched only before a deletion.
}

pub fn Preview.planned(self) -> List<Verdict> {
  @verdicts.filter(verdict => verdict.outcome is not :left_out(_))
}

// Marks each folder that either preview would act on, and that they differ about.
pub fn Preview.replaced_by(self, verdicts: List<Verdict>) -> Preview {
  next = Preview { ..self, verdicts }
  (was, now) = (Set.of(@planned()), Set.of(next.planned()))
  differing = was.difference(now).into_list() + now.difference(was).into_list()
  Preview { ..next, changed: Set.of(differing.map(verdict => verdict.version.id)) }
}

// Those that need the most thought come first.
type Group = orphaned | overruled | waiting | claimed | released | deleted | left_out

table group_of(outcome: Outcome) -> Group {
  :orphaned    => :orphaned
  :overruled   => :overruled
  :waiting     => :waiting
  :claimed     => :claimed
  :released    => :released
  :deleted     => :deleted
  :left_out(_) => :left_out
}

fn Group.heading(self, action: Action) -> Text {
  whom = if action is :refer(person) | :ask(person) { person.name[..] } else { "you" }
  match self {
    :orphaned => "Will be orphaned"
    :overruled => "Will be taken from a keeper, and wait on {whom}"
    :waiting if action is :refer(_) => "Will be passed on to {whom}"
    :waiting => "Will wait on {whom}"
    :claimed => "Will be yours to keep"
    :released => "Will be released"
    :deleted => "Will be recorded as deleted"
    :left_out => "Left out"
  }
}

data Line {
  key id: Text,
  path: Text,
  megabytes: Int,
  outcome: Outcome,
  is_changed: Bool,
  about: Text = "",
  warnings: List<Text> = [],
}

// The marked ones come first, then those with a warning, and then the largest.
fn Preview.lines(self) -> List<Line> {
  var warnings = Map<Text, List<Text>>()
  for keeper in @unmailed_keepers {
    warnings.get_or_insert(keeper.folder_id, []).push(unmailed_warning.headline(keeper))
  }

  judged = Map.of(@verdicts, verdict => (verdict.version.id, verdict))
  lines = @chosen.map(pick => {
    Pick { id, path, megabytes } = pick
    is_changed = @changed is some(ids) and ids.has(id)
    if judged.get(id) is some(verdict) {
      details = verdict.version.details
      Line {
        id,
        path,
        megabytes: details.size.megabytes,
        outcome: verdict.outcome,
        is_changed,
        about: describe(verdict),
        warnings: if verdict.outcome is :deleted { warnings.get(id) else [] } else { [] },
      }
    } else {
      Line { id, path, megabytes, outcome: :left_out(refusals.unknown_folder), is_changed }
    }
  })

  lines.sorted_by(
    line => (not line.is_changed, line.warnings.is_empty(), -line.megabytes, line.path[..])
  )
}

fn describe(verdict: Verdict) -> Text {
  details = verdict.version.details
  last_used: Text = if details.last_used is some(day) { "Last used {locale.date(day)}" } else { "" }
  [copy details.description, last_used].filter(part => not part.is_blank()).join(" · ")
}

pub view PreviewGroups(preview: Preview) {
  if preview.action is :delete {
    <DeletionGroups preview={preview}/>
  } else {
    <Groups preview={preview}/>
  }
}

// The relay may refuse a keeper's mail while the preview is open, so this follows the warnings. It
// has none until its first reply, and meanwhile shows those that came with the preview.
view DeletionGroups(preview: Preview) {
  live latest = Server.unmailed.keepers(preview.chosen.map(it => it.id))

  <Groups preview={Preview { ..preview, unmailed_keepers: @latest else preview.unmailed_keepers }}/>
}

view Groups(preview: Preview) {
  live lines = preview.lines()

  for group in Group.all {
    members = @lines.filter(line => group_of(line.outcome) == group)
    if not members.is_empty() {
      <GroupSection group={group} action={preview.action} lines={members}/>
    }
  }
}

view GroupSection(group: Group, action: Action, lines: [Line]) {
  live size = space.rounded(lines.sum(line => line.megabytes))
  live heading = group.heading(action)

  <div class="group">
    <h3>"{@heading}: {lines.size.with_noun("folder", "folders")}, {@size}"</h3>
    match group {
      :orphaned => <p class="alert warning">
        "That address is already on the trail, so nobody new will be asked. Each of these will be marked as orphaned, for the help desk to look into."
      </p>
      :overruled => <p class="alert warning">
        "The keeper's account is disabled. They'll be mailed that you asked someone else."
      </p>
      :released => <ReleaseWarning size={@size}/>
      :deleted => {
        warned = lines.count(line => not line.warnings.is_empty())
        if warned > 0 {
          <p class="alert warning" role="status">
            "Someone who had said to keep {warned.with_commas()} of these may not know that they were overruled, since their mail was refused. They're named below, so reach them another way."
          </p>
        }
        <DeletionWarning/>
      }
      :waiting | :claimed | :left_out => {}
    }
    <ul class="long-list" tabindex="0" aria-label={@heading}>
      for line in lines row_height 36 { <FolderLine line={line}/> }
    </ul>
  </div>
}

view FolderLine(line: Line) {
  <li class="line" class.changed={line.is_changed}>
    <div>
      <span>
        <PathText path={line.path}/>
        if line.is_changed { " " <span class="badge warning">"Changed"</span> }
      </span>
      if line.is_changed and line.about != "" { <small class="muted">{line.about}</small> }
      for i, warning in line.warnings key i { <small class="warning">{warning}</small> }
      if line.outcome is :left_out(reason) { <small class="muted">{reason}</small> }
    </div>
    <span class="number">{space.rounded(line.megabytes)}</span>
  </li>
}
