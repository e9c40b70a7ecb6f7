// Tells staff that an overruled keeper never got their mail.
import locale
import ../../src/unmailed { UnmailedKeeper }

pub fn headline(keeper: UnmailedKeeper) -> Text { "{keeper.label} couldn't be mailed" }

pub view UnmailedWarnings(keepers: [UnmailedKeeper]) {
  for keeper in keepers key keeper.address {
    <p class="alert warning" role="status">
      "{headline(keeper)} on {locale.date_time(keeper.refused_at)}. They had said to keep this folder, and may not know that someone else was asked, so reach them another way."
    </p>
  }
}
