// Works the tables, and reads back what they have.
import test_tabs { BrowserTab, css, wait }

// Returns the cells under a heading. "#details" has whichever table its tabs have chosen.
pub fn column(tab: BrowserTab, heading: Str, panel: Str = "#details") -> List<Text> {
  at = tab.texts(css("{panel} thead th")).find(heading) else panic("there's no such column")
  tab.texts(css("{panel} tbody tr > :nth-child({at + 1})"))
}

// Searches the list of joiners and leavers, which waits for the typing to stop.
pub fn search(tab: BrowserTab, words: Str) {
  tab.type(css("#details input[type=search]"), words)
  wait(1s)
}

// Downloads what's listed, and returns the file.
pub fn download(tab: BrowserTab) -> test_tabs.TestFile {
  before = tab.downloads().size
  tab.click("Download CSV")
  [file] = tab.downloads()[before..] else panic("there should be one new download")
  file
}

// The same, as the lines under the CSV's headings.
pub fn downloaded_rows(tab: BrowserTab) -> List<Text> {
  download(tab).text().lines()[1..].map(line => Text(line))
}
