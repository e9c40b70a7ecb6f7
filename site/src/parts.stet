// Small pieces that several screens draw.
import icons { Icon }
import ../../share/status { Status }

// The class gives it the status's color, which is the same on every screen.
pub view StatusBadge(status: Status) {
  <span class="badge status-badge is-{status.name}">{status.label}</span>
}

// A long path breaks after a slash if it can. Each space is shaded, or one at the end of a line
// would be missed.
pub view PathText(path: Str) {
  <span class="path">
    for i, part in path.split('/').list() key i {
      if i > 0 { "/" <wbr/> }
      for j, word in part.split(' ').list() key j {
        if j > 0 { <span class="path-space">" "</span> }
        {word}
      }
    }
  </span>
}

pub view ListingButtons() {
  <div class="row">
    <a class="button" href="/import"><Icon name={icons.upload}/>"Import"</a>
    <a class="button primary" href="/new-folder"><Icon name={icons.folder_plus}/>"List a folder"</a>
  </div>
}
