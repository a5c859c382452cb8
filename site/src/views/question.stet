// One large question, for the clerk to read aloud.
import ../rules/answers { Answer }
import ../rules/questions { Question, hint }
import ../visit
import ./about { About }

pub view SpokenQuestion(question: Question) {
  <section class="scene">
    <About scope={question.scope}/>
    <h1 tabindex="-1" autofocus>{question.prompt}</h1>
    <p class="lead">{hint(question)}</p>
    <div class="choices">
      for choice in question.choices() {
        <Reply answer={:chose(choice)}/>
      }
    </div>
    <div class="holding-back">
      <Reply answer={:dont_know(question)}/>
      <Reply answer={:rather_not_say(question)}/>
    </div>
  </section>
}

view Reply(answer: Answer) {
  <button on.click={visit.answer_aloud(answer)}>{answer.label()}</button>
}
