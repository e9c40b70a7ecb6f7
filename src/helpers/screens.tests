// Reading the screens in a scene, and working them.
import test_tabs { BrowserTab, css }
import server/scenarios { TestClient }

pub fn column(tab: BrowserTab, number: Int) -> List<Text> {
  tab.texts(css("tbody tr > :nth-child({number})"))
}

pub fn chosen(tab: BrowserTab) -> Text { tab.texts(css("#chosen strong")).join("") }

pub fn act(tab: BrowserTab, label: Str) { tab.click(css("#chosen button", text: label)) }

pub fn name(tab: BrowserTab, person: Str) {
  tab.type("Their name", person)
  tab.type("Their email", "{person}@example.com")
  tab.click("Preview")
}

// The preview's headings, each followed by its folders.
pub fn preview(tab: BrowserTab) -> List<Text> { tab.texts(css("dialog :is(h3, li)")) }

pub fn previewing(staff: TestClient, text: Str, is_updating: Bool) -> BrowserTab {
  tab = staff.open_tab("/import")
  if is_updating { tab.click("Update folders that are already listed") }
  tab.paste("Spreadsheet", text)
  tab.click("Check it")
  tab
}
