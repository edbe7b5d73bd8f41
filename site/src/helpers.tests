import test_tabs { BrowserTab, css, open_tab, role, wait }

// Frames are slow to paint without a graphics card, so the tests ask for few of them.
pub fn open(address: Str) -> BrowserTab {
  tab = open_tab(address)
  tab.set_frame_rate(5)
  wait(200ms)
  tab
}

pub fn status(tab: BrowserTab) -> Text { tab.texts(css(".report p")).join("") }

pub fn headline(tab: BrowserTab) -> Text { tab.texts(css(".report h3")).join("") }
