import test_tabs { BrowserTab, css }
import server/scenarios
import ./account { signed_in }
import ./main { play }

with scenarios

fn add_by_form(tab: BrowserTab, name: Str, portions: Str) {
  tab.click("New ingredient")
  tab.type("Name", name)
  tab.type("Kind", "Dark loaf")
  tab.type("Portions prepared", portions)
  tab.click("Add to pantry")
}

test "staff add an ingredient to an empty pantry" with test_tabs {
  play(() => {
    tab = signed_in("admin").open_tab("/pantry")
    expect tab.has_text(css("main"), "The pantry is empty")
    add_by_form(tab, "Rye", "12")
    expect tab.texts(css("tbody strong")) == ["Rye"]
    expect tab.texts(css("td.on-hand")) == ["12"]
  })
}

test "a second ingredient can't take a name that differs only in case" with test_tabs {
  play(() => {
    tab = signed_in("admin").open_tab("/pantry")
    add_by_form(tab, "Rye", "12")
    add_by_form(tab, " RYE", "3")
    expect tab.is_visible("The pantry already has Rye.")
  })
}

test "a count below zero is explained" with test_tabs {
  play(() => {
    tab = signed_in("admin").open_tab("/pantry")
    add_by_form(tab, "Rye", "-1")
    expect tab.is_visible("Enter a whole number from 0 to 9,999.")
  })
}
