// Steps that several files of page tests share.
import test_tabs { BrowserTab, becomes_true, css, open_blank_tab }

pub const settled = "Settled: every area is within 1% of its hours"
pub const shuffling = "Shuffling until every area is within 1% of its hours"

// Painting is what takes a test's time, so this has few frames.
pub fn open_fort() -> BrowserTab {
  tab = open_blank_tab()
  tab.set_frame_rate(4)
  tab.visit("/")
  tab
}

pub fn status(tab: BrowserTab) -> Text { tab.texts(css(".settling")).join("") }

pub fn settle(tab: BrowserTab) { expect becomes_true(8s, () => status(tab) == settled) }
