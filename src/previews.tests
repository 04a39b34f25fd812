// The ships in the previews of a survey and a voiding. port.tests compares each preview with what
// then happens.
import test_tabs { BrowserTab, css }
import server/scenarios
import server/scenarios { wait }
import ../share/ship_calls { CallDetails }
import ./main { play }
import ./tab_steps { fill_in_survey }
import ./test_port { sample_port }

with scenarios, test_tabs

fn changes(tab: BrowserTab) -> List<Text> { tab.texts(css(".ship-preview :is(strong, .change)")) }

test "both previews show Maren's verdict before and after, and no change to a call makes them stale" {
  play(() => {
    port = sample_port()
    (basin, birk) = (port.stretch_id("Container Basin"), port.birk())
    _ = port.add(port.maren())
    tab = port.surveyor.open_tab("/survey/{basin}")
    fill_in_survey(tab, "12.4")
    expect changes(tab) == ["Maren", "Held → Too deep"]
    fill_in_survey(tab, "12.6", at: "2027-02-28T12:00")
    expect changes(tab) == [] and tab.is_visible("No verdict would change.")
    fill_in_survey(tab, "12.6")
    expect changes(tab) == ["Maren", "Held → Clear"]

    other = port.add(CallDetails { ..birk, berth_id: port.maren().berth_id, draft: 12.3 })
    wait(5s)
    expect changes(tab) == ["Birk", "Held → Too deep", "Maren", "Held → Clear"]
    tab.click("Save survey")
    expect tab.address() == "/"
    tab.visit("/ships")
    expect tab.texts(css(".call:last-child :is(.verdict, dd)")) == ["Clear", "12.5 m", "0.1 m"]

    tab.visit("/channel/{basin}")
    tab.click("Void last survey")
    tab.type("Why is it void?", "A slip")
    expect changes(tab) == ["Birk", "Too deep → Held", "Maren", "Clear → Held"]
    port.change(other, CallDetails { ..birk, draft: 5.0 })
    wait(5s)
    expect changes(tab) == ["Maren", "Clear → Held"]
    tab.click("Void survey")
    expect tab.address() == "/channel/{basin}"
    tab.visit("/")
    expect tab.texts(css(".shoal h3"))[0] == "Container Basin"
  })
}

test "a survey would confirm Tern if it closes her report, and voiding it would undo that" {
  play(() => {
    port = sample_port()
    town = port.stretch_id("Town Channel")
    _ = port.add(port.tern())
    tab = port.surveyor.open_tab("/survey/{town}")
    fill_in_survey(tab, "8", at: "2027-03-01T06:00")
    expect changes(tab) == []
    fill_in_survey(tab, "8")
    expect changes(tab) == ["Tern", "Unconfirmed → Clear"]
    tab.click("Save survey")
    tab.visit("/channel/{town}")
    tab.click("Void last survey")
    expect changes(tab) == ["Tern", "Clear → Unconfirmed"]
    tab.resize(360, 740)
    expect not tab.overflows_horizontally(css("html"))
  })
}
