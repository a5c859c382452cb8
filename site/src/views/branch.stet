// The routes, as leaves on a branch. One that's ruled out shrinks to a bud.
import ../rules/admissions_key { Step }
import ../rules/routes { Route }
import ../visit
import ./leaf { Leaf }

pub view Branch(...section) {
  <section aria-labelledby="routes-left" ...>
    <h2 id="routes-left" class="eyebrow" aria-live="polite">
      {caption(visit.shown_routes.size, visit.step)}
    </h2>
    <ul>
      for route in Route.all {
        is_out = not visit.shown_routes.has(route)
        <li class="route" class.out={is_out} aria-hidden={is_out}>
          <svg class="twig" viewBox="0 0 100 12" preserveAspectRatio="none" aria-hidden="true">
            <path d="M0 6Q25 3.5 50 6T100 6"/>
          </svg>
          <Leaf class="leaf" route={route}/>
          <span>{route.title}</span>
        </li>
      }
    </ul>
  </section>
}

fn caption(count: Int, step: Step) -> Text {
  if count == 1 { return "One route fits" }
  if step is :go_to_desk(_) { return "Settled quietly, as one of these {count}" }
  "{count} of {Route.all.size} routes still possible"
}
