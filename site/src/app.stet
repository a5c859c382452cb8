import icons { Icon }
import ./views/branch { Branch }
import ./views/card { ParentsSide, TurnTheTablet }
import ./views/notes { Notes }
import ./views/outcome { GoIndoors, GoToDesk }
import ./views/question { SpokenQuestion }
import ./visit

view Page() {
  if visit.card is some(card) { <ParentsSide card={card}/> } else { <ClerksSide/> }
}

view ClerksSide() {
  <div class="tablet">
    <header>
      <div class="school">
        <span class="crest"><Icon name={icons.leaf}/></span>
        <p><strong>"Linden School"</strong><small>"Admissions key"</small></p>
      </div>
    </header>
    <main><Scene/></main>
    <Branch class="branch"/>
    <Notes class="notes"/>
  </div>
}

view Scene() {
  match visit.step {
    :ask_aloud(question) => <SpokenQuestion key={question} question={question}/>
    :show_card(question) => <TurnTheTablet question={question}/>
    :go_to_desk(route) => <GoToDesk route={route}/>
    :go_indoors => <GoIndoors/>
  }
}
