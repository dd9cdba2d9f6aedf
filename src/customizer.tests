// The dialog where a customer leaves fillings off or doubles them.
import test_tabs { css, open_tab }
import server/scenarios
import ./account { joined }
import ./helpers/delis { open_sample_deli, open_small_deli }
import ./helpers/requests { menu_line, ordering }
import ./helpers/tabs { bag_in, click_all }
import ./main { play }

with scenarios, test_tabs

test "the count, the price and the picture follow each filling that's left off or doubled" {
  play(() => {
    _ = open_small_deli()
    tab = open_tab("/")
    tab.click("Customize Ham and Swiss")
    expect tab.is_visible("We can make 3 this way.")
    expect tab.texts(css("dialog small")) == ["Double for $2.50", "Double for $0.75"]
    tab.click("Ham: Double")
    expect tab.is_visible("We can make 1 this way.") and tab.is_disabled("One more")
    expect tab.is_enabled("Add · $10.50") and tab.count(css("dialog [data-kind=ham]")) == 4

    click_all(tab, ["Ham: None", "Swiss: Double", "One more"])
    expect tab.is_visible("We can make 2 this way.")
    tab.click("Ham: Double")
    expect tab.is_disabled("Add · $22.50")
    tab.click("Ham: None")
    tab.click("Add · $17.50")
    expect bag_in(tab) == ["2 × Ham and Swiss, No Ham, Double Swiss", "$17.50"]
  })
}

test "a line that's being changed isn't counted against itself" {
  play(() => {
    _ = open_small_deli()
    tab = open_tab("/")
    tab.click("Add Green Melt")
    tab.click("Change Green Melt")
    expect tab.is_visible("We can make 1 this way.") and tab.is_disabled("Avocado: Double")
    tab.click("Swiss: Double")
    tab.click("Update · $8.00")
    expect bag_in(tab) == ["1 × Green Melt, Double Swiss", "$8.00"]
  })
}

test "the customizer counts what's left after the rest of the bag" {
  play(() => {
    _ = open_small_deli()
    tab = open_tab("/")
    click_all(tab, ["Add Ham and Swiss", "Customize Ham Deluxe", "Avocado: None"])
    expect tab.is_visible("We can make 5 this way.")
    tab.click("Add · $9.50")
    tab.click("Change Ham Deluxe")
    expect tab.is_visible("We can make 5 this way.")
  })
}

test "a filling that isn't optional is only left off if the customer says so" {
  play(() => {
    _ = open_small_deli()
    _ = joined("bo").send(ordering([menu_line("Ham Deluxe")]))
    tab = open_tab("/")
    expect not tab.is_visible("Add Green Melt")
    tab.click("Customize Green Melt")
    expect tab.has_text(css("dialog"), "There isn't enough Avocado.")
      and tab.is_disabled("Add · $7.25")
    tab.click("Avocado: None")
    expect tab.is_visible("We can make 4 this way.") and tab.is_enabled("Add · $7.25")
  })
}

test "each filling says what doubling it costs, or that there's too little for that" {
  play(() => {
    _ = open_sample_deli()
    (tab, fillings) = (joined("ann").open_tab("/"), css("dialog li > div:first-child"))
    tab.click("Customize B.L.A.T.")
    expect tab.texts(fillings) == [
      "Bacon Double for $4.00",
      "Avocado Not enough left",
      "Tomato Double for $0.50",
      "Lettuce Free to double",
    ]

    expect tab.is_visible("We can make 4 this way.")
    click_all(tab, ["Cancel", "Add Tuna Melt", "Customize Tuna Melt"])
    expect tab.texts(fillings)[1] == "Pickled onion Too little to double"
    expect tab.is_disabled("Pickled onion: Double") and tab.is_visible("We can make 1 this way.")
  })
}
