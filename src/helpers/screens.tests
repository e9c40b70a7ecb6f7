// Reading the screens in a scene, and working them.
import test_tabs { BrowserTab, css }
import server/scenarios { TestClient }

// The cells in one column of the screen's table. The first is 1.
pub fn column_texts(tab: BrowserTab, number: Int) -> List<Text> {
  tab.texts(css("tbody tr > :nth-child({number})"))
}

// What the bar says is chosen, as in "2 folders chosen, 3 TB".
pub fn choice_summary(tab: BrowserTab) -> Text { tab.texts(css("#chosen strong")).join("") }

// Presses one of the bar's actions.
pub fn begin_batch(tab: BrowserTab, label: Str) { tab.click(css("#chosen button", text: label)) }

// Fills in the person whom a batch refers to or asks.
pub fn name_and_preview(tab: BrowserTab, person: Str) {
  tab.type("Their name", person)
  tab.type("Their email", "{person}@example.com")
  tab.click("Preview")
}

// The headings in a batch's preview, each followed by its folders.
pub fn preview_texts(tab: BrowserTab) -> List<Text> { tab.texts(css("dialog :is(h3, li)")) }

pub fn open_import_preview(staff: TestClient, text: Str, is_updating: Bool) -> BrowserTab {
  tab = staff.open_tab("/import")
  if is_updating { tab.click("Update folders that are already listed") }
  tab.paste("Spreadsheet", text)
  tab.click("Check it")
  tab
}
