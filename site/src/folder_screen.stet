// One folder: where it stands, and its trail.
import locale
import ../../share/space
import ../../src/folders
import ../../src/shown { ShownFolder }
import ./answer_buttons { AnswerButtons }
import ./folder_actions { FolderActions }
import ./layout { Shell }
import ./parts { PathText }
import ./timeline { Timeline }
import ./trail_map { TrailMap }
import ./unmailed_warning { UnmailedWarnings }

view FolderScreen(id: Text) at "/folders/{id}" in Shell {
  live folder = await Server.folders.one(id)
  live is_keeper_disabled = await Server.folders.is_keeper_disabled(id)
  live version = @folder.version

  // A title would show two ordinary spaces as one.
  <title>{@version.path.replace("  ", "\u{a0}\u{a0}")}</title>
  <header>
    <hgroup>
      <h1><PathText path={@version.path}/></h1>
      if not @version.details.description.is_blank() { <p>{@version.details.description}</p> }
    </hgroup>
    <FolderActions folder={@folder} is_keeper_disabled={@is_keeper_disabled}/>
  </header>
  <Facts folder={@folder}/>
  if @is_keeper_disabled and @folder.standing is :claimed(keeper) {
    <p class="alert warning" role="status">
      "{keeper.name} is keeping this folder, but their account is disabled. You can ask someone new."
    </p>
  }
  <UnmailedWarnings keepers={@folder.unmailed_keepers}/>
  if @folder.is_answer_final {
    <p class="alert" role="status">"You've used all your take-backs, so your answer stands."</p>
  }
  if @folder.allowed.has(:answer) {
    <div class="card stack">
      <h2>"We're asking you. Is this folder still needed?"</h2>
      <AnswerButtons version={@version} standing={@folder.standing}/>
    </div>
  }
  <section>
    <h2>"The trail"</h2>
    <TrailMap folder={@folder}/>
    <Timeline steps={@folder.steps}/>
  </section>
}

view Facts(folder: ShownFolder) {
  live details = folder.version.details

  <dl class="stats">
    <div>
      <dt>"Status"</dt>
      <dd class="toned is-{folder.status.name}">{folder.status.label}</dd>
      <dd>
        match folder.standing {
          :waiting(person) => "on {person.name}"
          :claimed(person) | :released(person) => "by {person.name}"
          :deleted => "and since deleted"
          :orphaned => "with nobody left to ask"
        }
      </dd>
    </div>
    <div><dt>"Size"</dt><dd>{space.rounded(@details.size.megabytes)}</dd></div>
    if @details.last_used is some(day) {
      <div><dt>"Last used"</dt><dd>{locale.date(day)}</dd></div>
    }
  </dl>
}
