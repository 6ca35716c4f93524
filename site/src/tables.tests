// Reading "Who sees it" and "All the panels" by their rows' names and their columns' headings.
import test_tabs { BrowserTab, css, in_row }

pub type Table = travelers | panels

// The cells that follow a panel's or a lane's name, with commas between them.
pub fn row_of(tab: BrowserTab, name: Str) -> Text {
  tab.texts(in_row(name, css("td")))[1..].join(", ")
}

// On a narrow screen the rows are cards, and there are no headings to go by.
pub fn column_of(tab: BrowserTab, table: Table, heading: Str) -> List<Text> {
  index = tab.texts(css(".{table.name} th")).find(heading) else panic("there's no such heading")
  tab.texts(css(".{table.name} td:nth-child({index + 1})"))
}

pub fn cell_of(tab: BrowserTab, table: Table, name: Str, heading: Str) -> Text {
  index = tab.texts(css(".{table.name} td:first-child")).find(name) else panic("it isn't listed")
  column_of(tab, table, heading)[index]
}

pub fn verdicts(tab: BrowserTab) -> List<Text> { tab.texts(css(".travelers .status")) }
