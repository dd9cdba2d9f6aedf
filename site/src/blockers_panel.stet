// Tells staff which ingredient is blocking the most sandwiches, and takes the batch that fixes it.
import icons { Icon }
import ../../share/blockers { Blocker, ranked, running_low }
import ../../src/menu { Menu }
import ./pantry_forms { BatchForm }
import ./picture { Swatch }

pub view BlockersPanel(menu: Menu) {
  live worst_first = ranked(menu.sandwiches, menu.stock)
  live low = running_low(menu.sandwiches, menu.stock)

  <aside id="blockers" class="card stack" aria-label="Blocking the menu">
    <h2>"Blocking the menu"</h2>
    if menu.sandwiches.is_empty() {
      <p>
        "The menu is empty. Fill "
        <a href="/pantry">"the pantry"</a>
        ", and then write "
        <a href="/recipes">"a recipe"</a> "."
      </p>
    } else if @worst_first.is_empty() {
      <p class="all-clear"><Icon name={icons.circle_check}/>"Nothing is in the way."</p>
    } else {
      <ol>
        for blocker in @worst_first { <BlockerRow blocker={blocker}/> }
      </ol>
    }
    if not @low.is_empty() {
      <h3>"Running low"</h3>
      for layer in @low {
        <p class="low">
          <span><Swatch kind={layer.kind}/>{layer.name}</span>
          <span class="muted">"{menu.stock.free(layer.id)} free"</span>
        </p>
      }
    }
  </aside>
}

// On a narrow screen the panel is at the foot of the page, so this names the worst and leads there.
pub view LinkToBlockers(menu: Menu) {
  live worst_first = ranked(menu.sandwiches, menu.stock)

  if @worst_first.first() is some(worst) {
    <a class="alert warning" href="#blockers">
      "{worst.name} is blocking the menu most. See what's short."
    </a>
  }
}

view BlockerRow(blocker: Blocker) {
  <li class="blocker">
    <p class="name">
      <strong><Swatch kind={blocker.kind}/>{blocker.name}</strong>
      <span class="muted">"{blocker.free} free"</span>
    </p>
    if not blocker.sells_out.is_empty() {
      <p class="effect">
        <b class="sells-out">"Sells out {blocker.sells_out.size}: "</b>
        {blocker.sells_out.join(", ")}
      </p>
    }
    if not blocker.left_off.is_empty() {
      <p class="effect">
        <b>"Left off {blocker.left_off.size}: "</b>{blocker.left_off.join(", ")}
      </p>
    }
    <BatchForm id={blocker.id} name={blocker.name}/>
  </li>
}
