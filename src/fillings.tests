// What's typed in the recipe editor's "Add a filling". These use the sample deli.
import test_tabs { BrowserTab, css }
import server/scenarios { TestClient, anonymous, wait }
import ./checkout { click_all }
import ./main { play }
import ./menu
import ./sample { open_sample_deli }

with scenarios, test_tabs

const field = "Add a filling"
const choose_one = "Choose a filling from the list."

fn enter(tab: BrowserTab, text: Str) {
  tab.type(field, text)
  tab.press_in(field, "enter")
}

fn errors(tab: BrowserTab) -> List<Text> { tab.texts(css(":is(.field-error, .form-error)")) }
fn rows(tab: BrowserTab) -> List<Text> { tab.texts(css(".filling strong")) }

// Its bread and then its fillings, or none if it isn't on the menu.
fn on_the_menu(name: Str) -> List<Text>? {
  sandwiches = anonymous().send(Server.menu.today()).sandwiches
  sandwich = try sandwiches.first_where(it => it.name == name)
  sandwich.item(Map()).parts.map(part => Text(part.name))
}

fn club_without_turkey(staff: TestClient) -> BrowserTab {
  tab = staff.open_tab("/recipes")
  click_all(tab, ["Edit Turkey Club", "Remove Turkey"])
  tab
}

fn new_ham_melt(staff: TestClient) -> BrowserTab {
  tab = staff.open_tab("/recipes/new")
  tab.type("Name", "Ham Melt")
  tab.type("Price ($)", "9")
  tab.type("Bread", "Rye")
  enter(tab, "ham")
  tab
}

test "a filling that isn't in the pantry stops a recipe from being changed" {
  play(() => {
    tab = club_without_turkey(open_sample_deli())
    tab.type(field, "chicken")
    for saves in [false, true] {
      if saves { tab.click("Save") } else { tab.press_in(field, "enter") }
      expect on_the_menu("Turkey Club") == ["Sourdough", "Turkey", "Bacon", "Tomato", "Lettuce"]
      expect errors(tab) == [choose_one] and tab.value(field) == "chicken"
      expect rows(tab) == ["Bacon", "Tomato", "Lettuce"]
    }

    enter(tab, "ham")
    expect errors(tab).is_empty()
    tab.click("Save")
    expect on_the_menu("Turkey Club") == ["Sourdough", "Bacon", "Tomato", "Lettuce", "Ham"]
  })
}

test "a new sandwich isn't added by Enter, or while a filling is misspelled" {
  play(() => {
    tab = new_ham_melt(open_sample_deli())
    tab.press_in(field, "enter")
    expect on_the_menu("Ham Melt") is none and errors(tab).is_empty()
    enter(tab, "chedar")
    tab.click("Add to menu")
    expect on_the_menu("Ham Melt") is none and errors(tab) == [choose_one]

    tab.type(field, "")
    tab.click("Add to menu")
    expect on_the_menu("Ham Melt") == ["Rye", "Ham"]
  })
}
