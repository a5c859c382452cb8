// Every child's result on one screen, so that the family waits at each desk only once.
import ../rules/languages { errand_in, place_in }
import ../rules/papers { papers_for }
import ../rules/plan { Place, bound_for, stops }
import ../visit
import ./yard { Yard }

pub view FamilyPlan() {
  live places = stops(visit.standings)

  <section class="scene">
    <header>
      <p class="eyebrow">"For the whole family"</p>
      <h1 tabindex="-1" autofocus>
        "{visit.standings.size} children, {@places.size.with_noun("stop", "stops")}"
        if not visit.is_finished { " so far" }
      </h1>
    </header>
    <div class="stack">
      <ol>
        for place in @places key place { <Stop place={place}/> }
      </ol>
      for position, standing in visit.standings {
        if standing.place() is none {
          <button on.click={visit.turn_to(:child(position))}>
            "Finish the questions for {standing.label}"
          </button>
        }
      }
    </div>
    <Yard places={@places}/>
  </section>
}

view Stop(place: Place) {
  <li class="stop">
    <h2>{place_in(:english, place)}</h2>
    for standing in bound_for(place, visit.standings) {
      errand = errand_in(:english, standing)
      if standing.step is :go_to_desk(route) {
        <h3>"{errand} {route.form}"</h3>
        <p class="muted">
          {papers_for(standing.spoken, route).map(paper => paper.label).join(" · ")}
        </p>
      } else {
        <h3>{errand}</h3>
      }
    }
  </li>
}
