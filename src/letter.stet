// The words of the help desk's two letters. Neither has any note, so that nobody can use a referral
// to mail their own message to a stranger.
import ../share/space
import ./outline { Outline }
import ./overruling { Overruling }

pub data Letter { subject: Text, text: Text }

const most_named = 20

// `questions` come largest first.
pub fn to_person_asked(questions: [Outline], site_url: Href) -> Letter {
  named = questions[..min(questions.size, most_named)].map(name_question)
  link: Href = "{site_url}/questions"
  subject = "Whose folder is this? {questions.size.with_noun("question", "questions")} for you"
  text = """
    The supercomputing help desk is finding out who owns its old project folders, and has been given your name for:

    {list(named, questions.size)}

    For each folder, you can say keep it, say it can go, or name a colleague who would know:

    {link}

    If you have no account there, create one with this email address. Silence never releases a folder, so we'll keep waiting for an answer.

    """

  Letter { subject, text }
}

fn name_question(question: Outline) -> Text {
  source = if question.referrer is some(address) { ", passed on by {address}" } else { "" }
  "{question.path} ({space.rounded(question.megabytes)}{source})"
}

pub fn to_overruled_keeper(notice: Overruling, site_url: Href) -> Letter {
  folders = notice.count.with_noun("folder", "folders")
  subject = "Someone else is being asked about {folders} that you kept"
  text = """
    While your account at {site_url} was disabled, {notice.staff} of the supercomputing help desk asked someone else about {folders} that you had said to keep:

    {list(notice.largest, notice.count)}

    {notice.lead} is now being asked, and may let any of that be deleted. If you still need it, tell them or the help desk.

    """

  Letter { subject, text }
}

// The lines of a keeper's letter, which are written as it's queued.
pub fn name_largest(kept: [Outline]) -> List<Text> {
  largest = kept.sorted_by(folder => -folder.megabytes)[..min(kept.size, most_named)]
  largest.map(folder => "{folder.path} ({space.rounded(folder.megabytes)})")
}

// `count` includes the folders that aren't named.
fn list(named: [Text], count: Int) -> Text {
  var lines = named.map(line => "  {line}")
  if count > named.size { lines.push("  and {count - named.size} more") }
  lines.join("\n")
}
