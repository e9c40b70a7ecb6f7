// Follows the example in README.md. The sheet, the buttons and the totals are read from there.
import test_tabs { css, in_row, open_tab }
import server/scenarios { checkpoint }
import ./account { mailed_code }
import ./main { play }

const readme: Str = embed "../README.md"

fn between(text: Str, start: Str, end: Str) -> Text {
  Text((text.cut_text(start).1 else panic("README.md has changed")).cut_text(end).0)
}

test "the example has each button that it names, and ends with the totals that it gives"
    with scenarios, test_tabs {
  example = between(readme, "## An example", "\n## ")
  in_bold = example.split_text("**").list()
  buttons = List.filled_by(in_bold.size / 2, i => Text(in_bold[2 * i + 1]))
  play(() => {
    tab = open_tab("/")
    var joining = checkpoint()
    for step, button in buttons {
      match button {
        "Sign in" => {
          tab.type("Email", "admin@example.com")
          tab.type("Password", "a-password")
        }
        "Check it" => tab.paste("Spreadsheet", between(example, "```csv\n", "```"))
        "Join" if buttons[step - 1] == "Join" => tab.type("Code", mailed_code("ann", joining))
        "Join" => {
          tab.type("Email", "ann@example.com")
          tab.type("Name", "Ann")
          tab.type("Password", "anns-long-password")
          joining = checkpoint()
        }
        "Pass the question on" => {
          tab.type("Their name", "Bo")
          tab.type("Their email", "bo@example.com")
        }
        else => {}
      }

      match button {
        "Keep it" => tab.click(in_row("/projects/ocean", button))
        "It can go" => tab.click(in_row("/projects/maize", button))
        else => tab.click(button)
      }
    }

    expect tab.is_visible(between(example, "Overview now says \"", "\""))
    for cells in [css(".figure .name"), css(".figure strong")] {
      expect example.contains("\n| {tab.texts(cells).join(" | ")} |\n")
    }
  })
}
