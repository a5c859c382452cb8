// One large question, for the clerk to read aloud.
import icons { Icon }
import ../rules/answers { Answer }
import ../rules/questions { Question, hint }
import ../visit

pub view SpokenQuestion(question: Question) {
  <section class="scene">
    <p class="eyebrow">
      <Icon name={if question.scope is :household { icons.house } else { icons.backpack }}/>
      "About {visit.subject(question.scope)}"
    </p>
    <h1 tabindex="-1" autofocus>{question.prompt}</h1>
    <p class="lead">{advice(question)}</p>
    <div class="choices">
      for choice in question.choices() {
        <Reply answer={:chose(choice)}/>
      }
    </div>
    <div class="holding-back">
      <Reply answer={:dont_know(question)}/>
      <Reply answer={:rather_not_say(question)}/>
    </div>
  </section>
}

fn advice(question: Question) -> Text {
  if visit.reopened is none { return hint(question) }
  how = "Tap another answer to change it, or the same one to keep it."
  is_shared = question.scope is :household and visit.standings.size > 1
  if is_shared { "{how} It holds for every child." } else { how }
}

view Reply(answer: Answer) {
  is_given = visit.spoken.get(answer.question()) == some(answer)

  <button aria-current={is_given} on.click={visit.answer_aloud(answer)}>
    if is_given { <Icon name={icons.check}/> }
    {answer.label()}
  </button>
}
