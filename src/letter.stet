// The words of the mail that asks someone about their folders.
import ../share/space
import ./folder { Folder }

const most_listed = 20

pub fn subject(questions: [Folder]) -> Text {
  "Whose folder is this? {questions.size.with_noun("question", "questions")} for you"
}

// Notes are left out, so that nobody can use a referral to mail their own message to a stranger.
pub fn text(questions: [Folder], site_url: Href) -> Text {
  var lines = questions[..min(questions.size, most_listed)].map(describe)
  if questions.size > most_listed { lines.push("  and {questions.size - most_listed} more") }

  link: Href = "{site_url}/questions"
  """
    The supercomputing help desk is finding out who owns its old project folders, and has been given your name for:

    {lines.join("\n")}

    For each folder, you can say keep it, say it can go, or name a colleague who would know:

    {link}

    If you have no account there, create one with this email address. Silence never releases a folder, so we'll keep waiting for an answer.

    """
}

fn describe(question: Folder) -> Text {
  latest = question.trail.latest()
  source = if latest.move is :refer(_) { ", passed on by {latest.by.email}" } else { "" }
  "  {question.path} ({space.rounded(question.megabytes)}{source})"
}
