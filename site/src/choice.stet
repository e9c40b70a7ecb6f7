// The folders that someone has chosen. It holds the folders themselves, and never the search that
// found them, so it can't gain one by itself.
import ../../src/summary { Pick }

pub helper choosing() {
  var picks = Map<Text, Pick>()
  pub live folders = @picks.values()
  pub live megabytes = @folders.sum(pick => pick.megabytes)

  pub fn has(id: Str) -> Bool { @picks.has(id) }

  pub fn add(more: [Pick]) {
    for pick in more { @picks[pick.id] = pick }
  }

  pub fn drop(id: Str) { _ = @picks.swap_remove(id) }

  pub fn clear() { @picks = Map() }

  // Brings the sizes of any of these that are chosen up to date.
  pub fn refresh(current: [Pick]) { add(current.filter(pick => has(pick.id))) }

  // The same, given all that could be chosen. Any other is dropped, since it couldn't be unticked.
  pub fn narrow_to(all: [Pick]) {
    @picks = Map.of(all.filter(pick => has(pick.id)), pick => (pick.id, pick))
  }
}

// A folder's checkbox. Enter goes on to the actions, which may be many rows away.
pub view Tick(choice: choosing, folder: Pick) {
  <label class="tick">
    <input
      type="checkbox"
      aria-label="Choose {folder.path}"
      checked={choice.has(folder.id)}
      on.change={if checked { choice.add([folder]) } else { choice.drop(folder.id) }}
      on.keydown.enter={Window.focus("chosen")}
    />
  </label>
}
