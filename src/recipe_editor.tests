// The screens where staff write a recipe or change one.
import test_tabs { BrowserTab, css }
import server/scenarios { TestClient, anonymous, wait }
import ./helpers/delis { open_sample_deli, open_small_deli }
import ./helpers/tabs { add_filling, click_all }
import ./main { play }
import ./menu

with scenarios, test_tabs

test "staff write a recipe, and are told if it has no filling" {
  play(() => {
    tab = open_small_deli().staff.open_tab("/recipes")
    tab.click("New sandwich")
    tab.type("Name", "Big Cheese")
    tab.type("Price ($)", "6.5")
    tab.type("Bread", "Roll")
    tab.click("Add to menu")
    expect tab.has_text(css("main"), "Add at least one filling")

    add_filling(tab, "swi")
    add_filling(tab, "ham")
    tab.type("Portions of Swiss", "3")
    tab.click("Ham is optional")
    tab.click("Add to menu")
    expect tab.texts(css(".recipe h2"))
      == ["Ham and Swiss $8.00", "Ham Deluxe $9.50", "Green Melt $7.25", "Big Cheese $6.50"]
    expect tab.texts(css(".recipe p"))[2..]
      == ["2 × Rye, Swiss, Avocado", "Roll, 3 × Swiss, Ham (optional)"]
  })
}

// ## What's typed in "Add a filling"

const field = "Add a filling"
const choose_one = "Choose a filling from the list."

fn errors(tab: BrowserTab) -> List<Text> { tab.texts(css(":is(.field-error, .form-error)")) }
fn rows(tab: BrowserTab) -> List<Text> { tab.texts(css(".filling strong")) }

// Its bread and then its fillings, or none if it isn't on the menu.
fn on_the_menu(name: Str) -> List<Text>? {
  sandwiches = anonymous().send(Server.menu.today()).sandwiches
  sandwich = try sandwiches.first_where(it => it.name == name)
  sandwich.item(Map()).parts.map(part => Text(part.name))
}

fn club_without_turkey(staff: TestClient) -> BrowserTab {
  tab = staff.open_tab("/recipes")
  click_all(tab, ["Edit Turkey Club", "Remove Turkey"])
  tab
}

fn new_ham_melt(staff: TestClient) -> BrowserTab {
  tab = staff.open_tab("/recipes/new")
  tab.type("Name", "Ham Melt")
  tab.type("Price ($)", "9")
  tab.type("Bread", "Rye")
  add_filling(tab, "ham")
  tab
}

test "a filling that isn't in the pantry stops a recipe from being changed" {
  play(() => {
    tab = club_without_turkey(open_sample_deli())
    tab.type(field, "chicken")
    for saves in [false, true] {
      if saves { tab.click("Save") } else { tab.press_in(field, "enter") }
      expect on_the_menu("Turkey Club") == ["Sourdough", "Turkey", "Bacon", "Tomato", "Lettuce"]
      expect errors(tab) == [choose_one] and tab.value(field) == "chicken"
      expect rows(tab) == ["Bacon", "Tomato", "Lettuce"]
    }

    add_filling(tab, "ham")
    expect errors(tab).is_empty()
    tab.click("Save")
    expect on_the_menu("Turkey Club") == ["Sourdough", "Bacon", "Tomato", "Lettuce", "Ham"]
  })
}

test "a new sandwich isn't added by Enter, or while a filling is misspelled" {
  play(() => {
    tab = new_ham_melt(open_sample_deli())
    tab.press_in(field, "enter")
    expect on_the_menu("Ham Melt") is none and errors(tab).is_empty()
    add_filling(tab, "chedar")
    tab.click("Add to menu")
    expect on_the_menu("Ham Melt") is none and errors(tab) == [choose_one]

    tab.type(field, "")
    tab.click("Add to menu")
    expect on_the_menu("Ham Melt") == ["Rye", "Ham"]
  })
}

test "a filling that hasn't been added is reported along with whatever else is missing" {
  play(() => {
    tab = open_sample_deli().open_tab("/recipes/new")
    tab.type("Price ($)", "9")
    tab.type("Bread", "Rye")
    tab.type(field, "chicken")
    if each(false, true) { tab.click("Add to menu") } else { tab.press("enter") }
    expect errors(tab) == ["Enter a name of up to 40 characters.", choose_one]
  })
}

test "once Add a filling is cleared, Enter adds only what the arrows have reached" {
  play(() => {
    tab = new_ham_melt(open_sample_deli())
    tab.type(field, "chedar")
    add_filling(tab, "")
    expect rows(tab) == ["Ham"]
    for key in ["down", "enter"] { tab.press(key) }
    expect rows(tab) == ["Ham", "Avocado"] and on_the_menu("Ham Melt") is none
  })
}

// ## Whatever is typed and pressed

table Typed | text: Str | filling: Str? {
  nothing   | ""        | none
  spaces    | "  "      | none
  whole     | "Cheddar" | "Cheddar"
  part      | "tuna"    | "Tuna salad"
  ham       | "ham"     | "Ham"
  unknown   | "chicken" | none
  bread     | "rye"     | none
}

// The list of fillings may be open or closed when a key is pressed.
type Detour = stay | escape | leave | click_field
type Press = enter | shift_enter | save

test "a recipe is saved only by its button, with every filling that was typed" (
  is_new: Bool,
  steps: [(Typed, Detour, Press); 3],
) {
  set_time_limit(5m)
  play(() => {
    staff = open_sample_deli()
    tab = if is_new { new_ham_melt(staff) } else { club_without_turkey(staff) }
    (name, button) = if is_new { ("Ham Melt", "Add to menu") } else { ("Turkey Club", "Save") }
    before = on_the_menu(name)
    var fillings = rows(tab)
    for (typed, detour, press) in steps {
      tab.type(field, typed.text)
      match detour {
        :stay => {}
        :escape => tab.press("escape")
        :leave => tab.focus("Description")
        :click_field => tab.click(field)
      }

      match press {
        :enter => tab.press_in(field, "enter")
        :shift_enter => tab.press_in(field, "shift+enter")
        :save => tab.press_in(button, "enter")
      }

      wait(2s)
      if press is :save and typed.text.is_blank() {
        expect on_the_menu(name).map(it => it[1..].join(", ")) == fillings.join(", ")
        return
      }

      expect on_the_menu(name) == before
      if press is not :save and typed.filling is some(added) and not fillings.has(added) {
        fillings.push(added)
        expect tab.value(field) == "" and errors(tab).is_empty()
      } else {
        expect tab.value(field) == typed.text
        expect errors(tab) == if typed.text.is_blank() { [] } else { [choose_one] }
      }

      expect rows(tab) == fillings
    }
  })
}
