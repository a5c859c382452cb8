import router
import widgets/dialog
import widgets/tabs
import ./double_taps { IgnoringTapsAfterClosing }
import ./rules/family { Family }
import ./views/branch { Branch }
import ./views/card { ParentsSide, TurnTheTablet }
import ./views/family_pass { FamilyPass }
import ./views/family_plan { FamilyPlan }
import ./views/last_answer { LastAnswer }
import ./views/notes { Notes }
import ./views/outcome { GoIndoors, GoToDesk }
import ./views/question { SpokenQuestion }
import ./views/top_bar { TopBar }
import ./visit

// Nothing but a tap on an answer, or a code, records one.
claim never uses Family.record except [visit.answer_aloud, visit.answer_card]
claim never uses Family.restored except [visit.enter_code]

// Nothing but Take back brings back an earlier one.
claim never uses Family.put_back except [visit.take_back]

// No yes-or-no question goes around the guard against double taps.
claim never uses dialog.confirm except [double_taps.confirm]

// Nothing is saved, so a stray Reload or Back would lose the family.
task ask_before_losing_a_family {
  run while visit.is_begun

  await router.ask_before_leaving("Leave, and clear this family’s answers?")
}

view Page() {
  <IgnoringTapsAfterClosing>
    if visit.card is some(card) {
      <ParentsSide card={card}/>
    } else if visit.shows_pass {
      <FamilyPass/>
    } else {
      <ClerksSide/>
    }
  </IgnoringTapsAfterClosing>
}

view ClerksSide() {
  <div class="tablet">
    <TopBar class="top-bar"/>
    <main>
      <tabs.Panel id="children">
        if visit.shows_everyone { <FamilyPlan/> } else { <Scene/> }
      </tabs.Panel>
    </main>
    if not visit.shows_everyone {
      <LastAnswer class="last-answer"/>
      <Branch class="branch"/>
      <Notes class="notes"/>
    }
    <dialog.ConfirmDialog/>
  </div>
}

view Scene() {
  match visit.step {
    :ask_aloud(question) => <SpokenQuestion key={question} question={question}/>
    :show_card(question) => <TurnTheTablet question={question}/>
    :go_to_desk(route) => <GoToDesk route={route}/>
    :go_indoors => <GoIndoors/>
  }
}
