// Where the key ends for one child: at a desk, or indoors.
import icons { Icon }
import ../rules/languages { Phrase }
import ../rules/papers { Paper, papers_for }
import ../rules/routes { Route }
import ../visit
import ./yard { Yard }

// The route itself isn't named, since a card may have settled it.
pub view GoToDesk(route: Route) {
  <section class="ticket">
    <header>
      <div>
        <p class="eyebrow">"For {visit.child_label}"</p>
        <h1 tabindex="-1" autofocus>
          "Desk {route.desk.number}, " <small>{route.desk.place}</small>
        </h1>
      </div>
      <p class="form">"Form " <strong>{route.form}</strong></p>
    </header>
    <div class="details">
      <PaperList papers={papers_for(visit.spoken, route)}/>
    </div>
    <Yard class="map" places={[:desk(route.desk)]}/>
  </section>
}

pub view GoIndoors() {
  <section class="ticket">
    <header>
      <div>
        <p class="eyebrow">"For {visit.child_label}"</p>
        <h1 tabindex="-1" autofocus>"Let’s finish this indoors."</h1>
      </div>
    </header>
    <div class="details">
      <h2 class="eyebrow">{capitalized(Phrase.conversation.english)}</h2>
      <p>
        "Go in by the front door, to the Welcome Room on your left. Someone there will sit down with you and find the right form."
      </p>
      <p class="muted">
        "More than one route could fit, which is common. {Phrase.any_papers.english}."
      </p>
    </div>
    <Yard class="map" places={[:indoors]}/>
  </section>
}

fn capitalized(english: Str) -> Text { english[..1].upper_ascii() + english[1..] }

view PaperList(papers: [Paper]) {
  <h2 class="eyebrow">{Phrase.checklist.english}</h2>
  <ul class="papers">
    for paper in papers {
      <li><Icon name={icons.file_text}/>{paper.label}</li>
    }
  </ul>
  <p class="muted">{Phrase.go_anyway.english}</p>
}
