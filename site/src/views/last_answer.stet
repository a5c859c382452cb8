// The answer that was just tapped, for a clerk on the move to check, and take back if it's a slip.
import icons { Icon }
import ../rules/questions { topic }
import ../visit

pub view LastAnswer(...div) {
  // The row takes the focus when its button goes, unless there's a new heading to take it.
  <div tabindex="-1" ...>
    if visit.last_answer is some(answer) {
      <p>"Last answer ({topic(answer.question())}): " <strong>{answer.label()}</strong></p>
      <button on.click={visit.take_back()}><Icon name={icons.undo_2}/>"Take back"</button>
    }
  </div>
}
