// Opening, reading and filling in pages.
import test_tabs { BrowserTab, css, open_blank_tab }
import ./accounts { sign_in_by_form }

// The button for tray 1 blue at Mill Street.
pub const blue = "tray 1 blue, Trading floor A"

pub fn open_in(zone: Str, path: Str, name: Str = "dana") -> BrowserTab {
  tab = open_blank_tab()
  tab.set_time_zone(zone)
  tab.visit(path)
  sign_in_by_form(tab, name, "a-password")
  tab
}

// The numbers of the fibers in one tray that are drawn with this light.
pub fn fibers_with(tab: BrowserTab, tray: Int, light: Str) -> List<Text> {
  tab.texts(css("[data-tray=\"{tray}\"] .sleeve[data-light={light}] b"))
}

pub fn fill_in_once(tab: BrowserTab, start: Str, end: Str) {
  tab.click("Add a no-cut time")
  tab.type("Starts", start)
  tab.type("Ends", end)
}
