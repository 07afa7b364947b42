// Using a screen, and reading back what it or a letter says.
import test_tabs { BrowserTab, css }

// Reads the 4 from a line that begins "No. 4:".
pub fn plank_number_in(line: Str) -> Int? { line.strip_prefix("No. ")?.cut(':').0.to_int() }

pub fn plank_numbers_in(lines: [Text]) -> List<Int> {
  lines.filter_map(line => plank_number_in(line))
}

pub fn set_names(tab: BrowserTab) -> List<Text> { tab.texts(css(".sets td:first-child")) }

// The numbers of the open set's planks, as they're listed.
pub fn listed_numbers(tab: BrowserTab) -> List<Int> {
  plank_numbers_in(tab.texts(css(".set-details li")))
}

pub fn ticked(tab: BrowserTab) -> List<Int> {
  plank_numbers_in(tab.texts(css(".offers label:has(:checked)")))
}

// Asks to accept, and then declines. Returns whether the question said that the set has changed.
pub fn is_told_of_change(tab: BrowserTab) -> Bool {
  tab.click(css("button", showing: "Accept for"))
  is_told = tab.has_text(css("dialog"), "This set has changed since you opened it.")
  tab.click("Cancel")
  is_told
}

// Ticks or unticks a plank, on the screen for choosing by hand.
pub fn toggle(tab: BrowserTab, number: Int) {
  tab.click(css(".offers label", showing: "No. {number}:"))
}
