// The steps that page tests share.
import json
import test_tabs { BrowserTab, css, open_blank_tab, wait }
import ./rules/reign { Move }
import ./rules/save { Save }

// Opens the page partway through a reign.
pub fn resume(seed: u32, moves: [Move]) -> BrowserTab {
  tab = open_blank_tab()
  tab.store(:local, "reign", json.encode(Save { seed, moves }))
  tab.visit("/")
  tab
}

pub fn choose(tab: BrowserTab, title: Str) {
  tab.click(css(".choice strong", text: title))
  wait(500ms)
}
