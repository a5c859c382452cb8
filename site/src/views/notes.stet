// The clerk's notes: what has been said aloud so far, with each answer a button that reopens it.
import icons { Icon }
import widgets/dialog
import ../double_taps { confirm, dialog_state }
import ../rules/questions { Question, Scope, topic }
import ../visit

pub view Notes(...aside) {
  <aside aria-label="Answers so far" ...>
    <section class="own">
      <ChildsName key={visit.name_field_key}/>
      <Said scope={:child} if_empty="Answers collect here. Tap one to change it."/>
    </section>
    <section class="household">
      <h2 class="eyebrow"><Icon name={icons.house}/>"Household"</h2>
      <Said scope={:household} if_empty="These are asked once, and kept for siblings."/>
    </section>
    if visit.rests_on_a_card { <HiddenAnswers/> }
  </aside>
}

view ChildsName() {
  fn remove() {
    is_sure = await confirm(
      "Remove {visit.child_label}?",
      detail: "The household’s answers and the other children’s are kept.",
      accept: "Remove",
    )
    if is_sure { visit.remove_child() }
  }

  <div class="name">
    <input
      aria-label="Child’s first name"
      placeholder="Child’s name"
      autocomplete="off"
      spellcheck="false"
      maxlength="24"
      value={visit.child_name}
      on.input={visit.rename(value)}
    />
    if visit.standings.size > 1 {
      <button class="ghost icon" aria-label="Remove {visit.child_label}" on.click={await remove()}>
        <Icon name={icons.user_minus}/>
      </button>
    }
  </div>
}

view Said(scope: Scope, if_empty: Str) {
  live said = Question.all
    .filter(question => question.scope == scope)
    .filter_map(question => visit.spoken.get(question))

  if @said.is_empty() { <p class="muted">{if_empty}</p> }
  for answer in @said key answer.question() {
    question = answer.question()
    <button
      class="plain note"
      aria-current={visit.reopened == some(question)}
      on.click={visit.reopen(question)}
    >
      <span><small>"{topic(question)} "</small>{answer.label()}</span>
      <Icon name={icons.pencil}/>
    </button>
  }
}

// The row and its dialog are the same whichever cards were answered, since even that says
// something.
view HiddenAnswers() {
  live eraser = dialog_state()

  fn erase(question: Question) {
    @eraser.close()
    visit.erase(question)
  }

  <button class="plain note sealed" on.click={@eraser.open()}>
    <span><small>"Quiet questions "</small>"Hidden"</span>
    <Icon name={icons.eye_off}/>
  </button>
  if @eraser.is_open {
    <dialog.Dialog aria-label="Erase a hidden answer" on.close={@eraser.close()}>
      <div class="stack">
        <h2>"Tapped the wrong thing?"</h2>
        <p>
          "A card’s answer can’t be shown, but it can be erased. If the route still depends on it, the card comes up again."
        </p>
        <p class="muted">"Both are offered, whichever cards came up."</p>
        for question in Question.all.filter(asked => asked.is_delicate) {
          <button on.click={erase(question)}>
            "Erase the answer about {visit.subject(question.scope)}"
          </button>
        }
        <button class="primary" autofocus on.click={@eraser.close()}>"Erase nothing"</button>
      </div>
    </dialog.Dialog>
  }
}
