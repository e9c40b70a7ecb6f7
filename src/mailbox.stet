// Recognizes a member of staff's own address when it has a tag, as ann+old@ does. That's only for
// the rule that they can't name themselves. Everywhere else, two addresses are two people.
import email { Email }

pub fn is_same(one: Email, other: Email) -> Bool {
  one.domain == other.domain and without_tag(one.local_part) == without_tag(other.local_part)
}

fn without_tag(local_part: Str) -> Str {
  // Both the rule and the code that follows it rest on this: it's all that precedes the first "+".
  claim local_part.starts_with(result) and not result.has('+')
  claim result.size == local_part.size or local_part[result.size] == '+'

  local_part.cut('+').0
}
