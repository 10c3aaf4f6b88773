// Steps that the page tests share.
import test_tabs { BrowserTab, css, open_tab, role, wait }

// Opens the page at the very start of a round on Dawn Mere, where 90 ticks pass in a second.
pub fn start_playing() -> BrowserTab {
  tab = open_tab("/")
  tab.set_frame_rate(10)
  tab
}

pub fn hold_space(tab: BrowserTab, time: Duration) {
  tab.key_down("space")
  wait(time)
  tab.key_up("space")
}

pub fn remark(tab: BrowserTab) -> Text { tab.texts(role(:status)).join("") }

// The laps left, the shared effort and the range.
pub fn figures(tab: BrowserTab) -> List<Text> { tab.texts(css(".figures dd")) }
