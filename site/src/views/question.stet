// One large question, for the clerk to read aloud.
import icons { Icon }
import ../rules/answers { Answer }
import ../rules/questions { Question, hint }
import ../visit

pub view SpokenQuestion(question: Question) {
  <section class="scene">
    <p class="eyebrow">
      match question.scope {
        :household => { <Icon name={icons.house}/> "About the household" }
        :child => { <Icon name={icons.backpack}/> "About {visit.child_label}" }
      }
    </p>
    <h1 tabindex="-1" autofocus>{question.prompt}</h1>
    <p class="lead">{hint(question)}</p>
    <div class="choices">
      for choice in question.choices() {
        <Reply answer={:chose(choice)}/>
      }
    </div>
    <div class="holding-back">
      <Reply answer={:dont_know(question)}/>
      <Reply answer={:rather_not_say(question)}/>
    </div>
  </section>
}

view Reply(answer: Answer) {
  <button on.click={visit.answer_aloud(answer)}>{answer.label()}</button>
}
