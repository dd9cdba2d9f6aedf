// The menu, which follows the pantry and everyone's orders as they happen.
import icons { Icon }
import locale
import ../../share/lines { total }
import ../../src/hours { Day }
import ../../src/menu
import ./bag
import ./bag_panel { BagPanel, PausedNotice }
import ./layout { Shell }
import ./sandwich_card { SandwichCard }
import ./wording { dollars }

view MenuScreen() at "/" in Shell {
  live menu = await Server.menu.today()
  live day = await Server.hours.today()

  <title>"Sandwiches, until we run out"</title>
  <hgroup>
    <h1>"Sandwiches, " <em>"until we run out."</em></h1>
    <p>"They all draw on the same trays, so the counts change as people order."</p>
    if @day is some(day) {
      <p class="hours"><Icon name={icons.clock}/>{hours_on(day)}</p>
    }
  </hgroup>
  if not @menu.is_open { <PausedNotice/> }
  if @menu.sandwiches.is_empty() {
    <p class="empty">"There's nothing on the menu yet. Check back soon."</p>
  } else {
    <div class="with-bag">
      <div>
        <ul class="sandwiches">
          for sandwich in @menu.sandwiches {
            <SandwichCard sandwich={sandwich} stock={@menu.stock}/>
          }
        </ul>
        if not bag.lines.is_empty() { <LinkToBag/> }
      </div>
      <BagPanel menu={@menu}>
        <a class="button primary" href="/checkout">"Check out"</a>
        <small class="muted">
          "The menu shows what's left after your bag. Nothing is held until you order."
        </small>
      </BagPanel>
    </div>
  }
}

fn hours_on(day: Day) -> Text {
  open = day.hours else return "Closed today"
  "Open today {locale.time(open.opens)} to {locale.time(open.closes)}"
}

view LinkToBag() {
  <a class="button primary to-bag" href="#bag">
    <span>"Your bag: {bag.sandwich_count.with_noun("sandwich", "sandwiches")}"</span>
    <span>{dollars(total(bag.lines))}</span>
  </a>
}
