// Steps in a browser's tab that several files' scenes take.
import test_tabs { BrowserTab, open_blank_tab }

pub fn sign_in_by_form(tab: BrowserTab, name: Str, password: Str) {
  tab.type("Email", "{name}@example.com")
  tab.type("Password", password)
  tab.click("Sign in")
}

// Signs someone in on a device of their own, which is set to this zone.
pub fn tab_in(zone_name: Str, person: Str) -> BrowserTab {
  tab = open_blank_tab(browser: "{person} in {zone_name}")
  tab.set_time_zone(zone_name)
  tab.visit("/reports")
  sign_in_by_form(tab, person, "a-password")
  tab
}

// This doesn't save it. The usual time is an hour before a scene starts, if the port is on UTC.
pub fn fill_in_survey(tab: BrowserTab, depth: Str, at: Str = "2027-03-01T08:00") {
  tab.type("Least depth measured (m)", depth)
  tab.type("When was it measured?", at)
}
