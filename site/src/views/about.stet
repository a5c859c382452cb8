import icons { Icon }
import ../rules/questions { Scope }
import ../visit

// The line above a heading that says who it concerns.
pub view About(scope: Scope) {
  <p class="eyebrow">
    <Icon name={if scope is :household { icons.house } else { icons.backpack }}/>
    "About {visit.subject(scope)}"
  </p>
}
