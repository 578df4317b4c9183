// Steps that any page test may need. The files beside this one have the steps for one subject each,
// ways to read the page, and older saves.
import test_tabs { BrowserTab }

pub fn click_all(tab: BrowserTab, targets: List<Text>) {
  for target in targets { tab.click(target) }
}
