import icons { Icon }
import ../rules/questions { Scope }
import ../visit

// The line above a heading that says who it concerns.
pub view About(scope: Scope) {
  <p class="eyebrow">
    match scope {
      :household => { <Icon name={icons.house}/> "About the household" }
      :child => { <Icon name={icons.backpack}/> "About {visit.child_label}" }
    }
  </p>
}
