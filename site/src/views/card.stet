// A delicate question: the clerk's cue to turn the tablet, and the card that the parent then sees.
import icons { Icon }
import widgets/dialog
import ../rules/answers { Answer }
import ../rules/languages { about_in, label_in, prompt_in }
import ../rules/questions { Choice, Question, hint, topic }
import ../rules/tablet { Card }
import ../visit
import ./language { LanguageSwitch, words }

// This side faces the line, so it doesn't say what the card asks.
pub view TurnTheTablet(question: Question) {
  <section class="scene cue">
    <div class="card-back"><Icon name={icons.leaf}/></div>
    <div class="scene">
      <p class="eyebrow"><Icon name={icons.volume_x}/>{topic(question)}</p>
      <h1 tabindex="-1" autofocus>"Turn the tablet toward the parent."</h1>
      <p class="lead">{hint(question)}</p>
      <button class="primary large" on.click={visit.show_card()}>"Show the card"</button>
    </div>
  </section>
}

pub view ParentsSide(card: Card) {
  <dialog.AlertDialog
    class="parents-side full-screen dark"
    aria-label="Quiet card"
    lang={visit.language.code}
    on.close={visit.put_card_away()}
  >
    match card {
      :asking(question, choices) => <Asking question={question} choices={choices}/>
      :answered => <Answered/>
    }
  </dialog.AlertDialog>
}

view Asking(question: Question, choices: [Choice]) {
  <div class="face">
    <p class="eyebrow">{about_in(visit.language, question, visit.standings, visit.position)}</p>
    <h1 tabindex="-1" autofocus>{prompt_in(visit.language, question)}</h1>
    <p class="muted">"{words(:just_tap)} {words(:may_apply)}"</p>
    <div class="choices">
      for choice in choices {
        <Reply answer={:chose(choice)}/>
      }
    </div>
    <div class="holding-back">
      <Reply answer={:dont_know(question)}/>
      <Reply answer={:rather_not_say(question)}/>
    </div>
  </div>
  <div class="margin">
    <button class="ghost" on.click={visit.put_card_away()}>{words(:close)}</button>
    <LanguageSwitch/>
  </div>
}

view Reply(answer: Answer) {
  <button class="reply" on.click={visit.answer_card(answer)}>
    {label_in(visit.language, answer)}
  </button>
}

view Answered() {
  <div class="scene answered">
    <div class="card-back"><Icon name={icons.eye_off}/></div>
    <h1 tabindex="-1" autofocus>{words(:thanks)}</h1>
    <button class="primary large" on.click={visit.show_card()}>{words(:go_on)}</button>
  </div>
}
