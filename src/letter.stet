// The words of the mail that asks someone about their folders, and of the one to an overruled
// keeper.
import json { Json }
import ../share/person { Person }
import ../share/space
import ./outline { Outline }

const most_listed = 20

pub fn subject(questions: [Outline]) -> Text {
  "Whose folder is this? {questions.size.with_noun("question", "questions")} for you"
}

// Notes are left out, so that nobody can use a referral to mail their own message to a stranger.
pub fn text(questions: [Outline], site_url: Href) -> Text {
  var lines = questions[..min(questions.size, most_listed)].map(describe)
  if questions.size > most_listed { lines.push("  and {questions.size - most_listed} more") }

  link: Href = "{site_url}/questions"
  """
    The supercomputing help desk is finding out who owns its old project folders, and has been given your name for:

    {lines.join("\n")}

    For each folder, you can say keep it, say it can go, or name a colleague who would know:

    {link}

    If you have no account there, create one with this email address. Silence never releases a folder, so we'll keep waiting for an answer.

    """
}

fn describe(question: Outline) -> Text {
  source = if question.referrer is some(address) { ", passed on by {address}" } else { "" }
  "  {question.path} ({space.rounded(question.megabytes)}{source})"
}

// What staff did to one keeper's folders, in one change. `staff` is only a name, as on a trail.
// An older build queued these without the last two fields.
pub data Overruling {
  keeper: Text,
  staff: Text,
  lead: Text,
  count: Int,
  largest: List<Text>,
  keeper_name: Text = "",
  folder_ids: List<Text> = [],
}

pub Overruling is Json { is_saved = true }

pub fn Overruling.new(keeper: Person, staff: Person, lead: Person, kept: [Outline]) -> Overruling {
  largest = kept.sorted_by(folder => -folder.megabytes)[..min(kept.size, most_listed)]
  Overruling {
    keeper: "{keeper.email}",
    staff: staff.name,
    lead: "{lead.name} ({lead.email})",
    count: kept.size,
    largest: largest.map(folder => "{folder.path} ({space.rounded(folder.megabytes)})"),
    keeper_name: keeper.name,
    folder_ids: kept.map(folder => folder.id),
  }
}

// The paths that the mail names.
pub fn Overruling.paths(self) -> List<Text> { @largest.map(line => line.cut_last('(').0.trim()) }

pub fn Overruling.subject(self) -> Text {
  "Someone else is being asked about {@count.with_noun("folder", "folders")} that you kept"
}

pub fn Overruling.text(self, site_url: Href) -> Text {
  var lines = @largest.map(line => "  {line}")
  if @count > @largest.size { lines.push("  and {@count - @largest.size} more") }

  """
    While your account at {site_url} was disabled, {@staff} of the supercomputing help desk asked someone else about {@count.with_noun("folder", "folders")} that you had said to keep:

    {lines.join("\n")}

    {@lead} is now being asked, and may let any of that be deleted. If you still need it, tell them or the help desk.

    """
}
