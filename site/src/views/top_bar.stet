// The bar that moves between a family's children, and on to the next family.
import icons { Icon }
import widgets/dialog
import widgets/tabs
import ../double_taps { confirm }
import ../rules/plan { Place }
import ../rules/tablet { Tab }
import ../visit
import ./code_entry { EnterACode }

pub view TopBar(...header) {
  <header ...>
    <div class="school">
      <span class="crest"><Icon name={icons.leaf}/></span>
      <p><strong>"Linden School "</strong><small>"Admissions key"</small></p>
    </div>
    <ChildTabs/>
    <div class="actions">
      if not visit.is_begun { <EnterACode/> }
      if visit.is_finished {
        <button class="pass" on.click={visit.open_pass()}>
          <Icon name={icons.ticket}/>"Family pass"
        </button>
      }
      <button on.click={visit.add_sibling()}><Icon name={icons.user_plus}/>"Add a sibling"</button>
      <button class.primary={visit.is_finished} on.click={await leave_family()}>
        "Next family"
        <Icon name={icons.arrow_right}/>
      </button>
    </div>
  </header>
}

view ChildTabs() {
  <tabs.Tabs
    id="children"
    class="children"
    aria-label="Children"
    items={tabs_for(visit.standings.size)}
    selected={visit.selected_tab}
    on.select={visit.turn_to(value)}
  >
    view label(tab) { <TabLabel tab={tab}/> }
  </tabs.Tabs>
}

fn tabs_for(child_count: Size) -> List<Tab> {
  var all = List.filled_by(child_count, position => Tab.child(position))
  if child_count > 1 { all.push(:everyone) }
  all
}

view TabLabel(tab: Tab) {
  <span class="tab">
    if tab is :child(position) and visit.standings.get(position) is some(standing) {
      <strong>"{standing.label} "</strong><small>{status(standing.place())}</small>
    } else {
      <strong>"Everyone "</strong><small>"Family plan"</small>
    }
  </span>
}

fn status(place: Place?) -> Text {
  match place {
    none => "In progress"
    some(:desk(desk)) => "Desk {desk.number}"
    some(:indoors) => "Indoors"
  }
}

// There's no Undo, since that would mean keeping the answers of a family who has gone.
fn leave_family() {
  claim visit.next_family called or dialog.confirm returned false

  if visit.is_begun and not visit.is_finished {
    is_sure = await confirm(
      "Leave this family unfinished?",
      detail: "Not every child has somewhere to go yet. Moving on clears all of their answers.",
      accept: "Clear and move on",
      decline: "Stay",
    )
    if not is_sure { return }
  }

  visit.next_family()
}
