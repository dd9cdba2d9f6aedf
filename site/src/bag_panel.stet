// The bag beside the menu. It says so as soon as a line can no longer be ordered.
import icons { Icon }
import json
import locale
import ../../share/lines { Line, total }
import ../../share/sandwich { is_on_menu }
import ../../src/menu { Menu }
import ./bag
import ./customizer { Customizer }
import ./line_text { LineText }
import ./wording { dollars }

// `children` is what to do next, and is only drawn if there's something in the bag.
pub view BagPanel(menu: Menu, is_locked: Bool = false, children: view()) {
  <aside id="bag" class="card stack" aria-label="Your bag">
    <h2>"Your bag"</h2>
    if bag.lines.is_empty() {
      <div class="nothing"><Icon name={icons.shopping_bag}/>"Nothing here yet."</div>
    } else {
      <ul>
        // Keys go by what's in a line, so that a double click on Remove can't take the next one.
        for i, line in bag.lines key (i, json.encode(line.item)) {
          <BagLine
            line={line}
            menu={menu}
            problem={problem_with(menu, bag.lines, i)}
            is_locked={is_locked}
          />
        }
      </ul>
      <p class="total"><span>"Total"</span><output>{dollars(total(bag.lines))}</output></p>
      children()
    }
  </aside>
}

pub view PausedNotice() {
  <p class="alert warning" role="status">
    "We aren't taking orders right now. Your bag will keep."
  </p>
}

view BagLine(line: Line, menu: Menu, problem: Text?, is_locked: Bool) {
  var is_changing = false
  live listed = menu.sandwiches.first_where(it => it.id == line.item.sandwich_id)

  <li>
    <LineText line={line}/>
    if problem is some(words) { <p class="problem" role="status">{words}</p> }
    <div class="row">
      if @listed is not none {
        <button
          class="link"
          aria-label="Change {line.item.name}"
          disabled={is_locked}
          on.click={@is_changing = true}
        >
          "Change"
        </button>
      }
      <button
        class="link"
        aria-label="Remove {line.item.name}"
        disabled={is_locked}
        on.click={bag.remove(line)}
      >
        "Remove"
      </button>
    </div>
    if @is_changing and @listed is some(sandwich) {
      <Customizer
        sandwich={sandwich}
        start={line}
        stock={menu.stock.after(bag.without(line))}
        verb="Update"
        on.done={bag.change(line, value)}
        on.close={@is_changing = false}
      />
    }
  </li>
}

pub fn can_be_ordered(menu: Menu, all: [Line]) -> Bool {
  for position in 0..all.size {
    if problem_with(menu, all, position) is not none { return false }
  }

  menu.is_open and not all.is_empty()
}

// Earlier lines get first call on what's left.
fn problem_with(menu: Menu, all: [Line], position: Int) -> Text? {
  item = all[position].item
  if not menu.sandwiches.any(it => it.id == item.sandwich_id) { return "This has left the menu." }
  if not is_on_menu(menu.sandwiches, item) {
    return "Its recipe or price has changed since you chose it."
  }

  short = menu.stock.after(all[..position]).short_for(all[position])
  if short.is_empty() { return none }
  "There's no longer enough {locale.list(short)} for this."
}
