// The bar that moves between a family's children, and on to the next family.
import icons { Icon }
import widgets/dialog
import widgets/tabs
import ../rules/admissions_key { Step }
import ../visit

pub view TopBar(...header) {
  <header ...>
    <div class="school">
      <span class="crest"><Icon name={icons.leaf}/></span>
      <p><strong>"Linden School "</strong><small>"Admissions key"</small></p>
    </div>
    <ChildTabs/>
    <div class="actions">
      <button on.click={visit.add_sibling()}><Icon name={icons.user_plus}/>"Add a sibling"</button>
      <button class.primary={visit.is_finished} on.click={await leave_family()}>
        "Next family"
        <Icon name={icons.arrow_right}/>
      </button>
    </div>
  </header>
}

view ChildTabs() {
  <tabs.Tabs
    id="children"
    class="children"
    aria-label="Children"
    items={List.filled_by(visit.children.size, child => child)}
    selected={visit.current}
    on.select={visit.turn_to(value)}
  >
    view label(position) {
      child = visit.children.get(position) else return
      <span class="tab"><strong>"{child.label} "</strong><small>{status(child.step)}</small></span>
    }
  </tabs.Tabs>
}

fn status(step: Step) -> Text {
  match step {
    :ask_aloud(_) | :show_card(_) => "In progress"
    :go_to_desk(route) => "Desk {route.desk.number}"
    :go_indoors => "Indoors"
  }
}

// There's no Undo, since that would mean keeping the answers of a family who has gone.
fn leave_family() {
  if visit.is_begun and not visit.is_finished {
    is_sure = await dialog.confirm(
      "Leave this family unfinished?",
      detail: "Not every child has somewhere to go yet. Moving on clears all of their answers.",
      accept: "Clear and move on",
      decline: "Stay",
      is_destructive: true,
    )
    if not is_sure { return }
  }

  visit.next_family()
}
