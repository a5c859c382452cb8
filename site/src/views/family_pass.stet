// What the family takes away, as a photograph or on paper. Like a result, it names no route.
import icons { Icon }
import page
import widgets/dialog
import ../rules/checklist { checklist_for }
import ../rules/languages { child_in, errand_in, paper_in, place_in }
import ../rules/papers { Paper }
import ../rules/plan { bound_for, stops }
import ../visit
import ./language { LanguageSwitch, words }

pub view FamilyPass() {
  <dialog.AlertDialog
    class="family-pass full-screen light"
    aria-label={words(:pass)}
    lang={visit.language.code}
    on.close={visit.close_pass()}
  >
    <div class="page">
      <header>
        <div>
          <h1 tabindex="-1" autofocus>{words(:pass)}</h1>
          <p>{words(:school)}</p>
        </div>
        <p class="code">"{words(:code)} " <strong translate="no">{visit.code}</strong></p>
      </header>
      <Stops/>
      <Checklist/>
      <footer>
        <LanguageSwitch/>
        <button on.click={Window.print()}><Icon name={icons.printer}/>{words(:print)}</button>
        <button class="primary" on.click={visit.close_pass()}>{words(:close_pass)}</button>
      </footer>
    </div>
    <MoreBelow/>
  </dialog.AlertDialog>
}

// A photograph shows only what's on screen, so it has to show that something was left out.
view MoreBelow() {
  var is_cut = false

  fn measure() {
    edge = bottom_of(".family-pass") else return
    @is_cut =
      [".stops", ".checklist"].any(part => bottom_of(part) is some(bottom) and bottom > edge)
  }

  task follow_the_screen { await page.watch_rect(".family-pass", _ => measure()) }
  task follow_the_stops { await page.watch_rect(".stops", _ => measure()) }
  task follow_the_checklist { await page.watch_rect(".checklist", _ => measure()) }

  if @is_cut {
    <p class="more-below"><Icon name={icons.arrow_down}/>{words(:more_below)}</p>
  }
}

// This is none until the element has been drawn.
fn bottom_of(selector: Str) -> F64? { page.rect(selector).map(box => box.y + box.height) }

view Stops() {
  <section class="stops">
    <h2 class="eyebrow">{words(:stops)}</h2>
    <ol>
      for place in stops(visit.standings) key place {
        <li>
          <h3>{place_in(visit.language, place)}</h3>
          for standing in bound_for(place, visit.standings) {
            <p>
              {errand_in(visit.language, standing)}
              if standing.step is :go_to_desk(route) { " " <strong>{route.form}</strong> }
            </p>
          }
        </li>
      }
    </ol>
  </section>
}

view Checklist() {
  live checklist = checklist_for(visit.standings)

  <section class="checklist">
    <hgroup>
      <h2 class="eyebrow">{words(:checklist)}</h2>
      if visit.standings.any(standing => standing.step is :go_to_desk(_)) {
        <p>{words(:go_anyway)}</p>
      }
    </hgroup>
    if not @checklist.household.is_empty() {
      <h3>{words(:whole_household)}</h3>
      <Boxes papers={@checklist.household}/>
    }
    for position, standing in visit.standings {
      <h3>{child_in(visit.language, standing)}</h3>
      if standing.step is :go_indoors {
        <p>{words(:any_papers)}</p>
      } else {
        <Boxes papers={@checklist.children[position]}/>
      }
    }
  </section>
}

view Boxes(papers: [Paper]) {
  <ul>
    for paper in papers {
      <li><label><input type="checkbox"/>{paper_in(visit.language, paper)}</label></li>
    }
  </ul>
}
