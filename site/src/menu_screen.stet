// The menu, which follows the pantry and everyone's orders as they happen.
import ../../src/menu
import ./layout { Shell }
import ./sandwich_card { SandwichCard }

view MenuScreen() at "/" in Shell {
  live today = await Server.menu.today()

  <title>"Sandwiches, until we run out"</title>
  <hgroup>
    <h1>"Sandwiches, " <em>"until we run out."</em></h1>
    <p>"They all draw on the same trays, so the counts change as people order."</p>
  </hgroup>
  if @today.sandwiches.is_empty() {
    <p class="empty">"There's nothing on the menu yet. Check back soon."</p>
  } else {
    <ul class="sandwiches">
      for sandwich in @today.sandwiches { <SandwichCard sandwich={sandwich} stock={@today.stock}/> }
    </ul>
  }
}
