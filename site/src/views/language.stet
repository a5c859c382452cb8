// The one choice of language that the cards and the pass share.
import icons { Icon }
import ../rules/languages { Phrase }
import ../visit

pub fn words(phrase: Phrase) -> Text { visit.language.say(phrase) }

pub view LanguageSwitch() {
  other_language = visit.language.other()

  <button class="ghost" lang={other_language.code} on.click={visit.switch_language()}>
    <Icon name={icons.languages}/>
    {other_language.own_name}
  </button>
}
