// A parent can't ask what a card means without being overheard, so cards come in two languages.
import ./answers { Answer }
import ./questions { Question }

pub table Language | code: Str | own_name: Str {
  english          | "en"      | "English"
  spanish          | "es"      | "Español"
}

pub fn Language.other(self) -> Language {
  if self is :english { :spanish } else { :english }
}

pub table Phrase | english: Str                         | spanish: Str {
  about          | "About"                              | "Sobre"
  household      | "your household"                     | "su hogar"
  this_child     | "this child"                         | "este menor"
  just_tap       | "Just tap, with no need to speak."   | "Solo toque, no hace falta hablar."
  may_apply      | "You can apply whatever you answer." | "Ninguna respuesta impide la solicitud."
  close          | "Close without answering"            | "Cerrar sin responder"
  thanks         | "Thank you. Your answer is hidden."  | "Gracias. Su respuesta está oculta."
  go_on          | "Continue"                           | "Continuar"
}

pub fn Language.say(self, phrase: Phrase) -> Text {
  if self is :spanish { phrase.spanish } else { phrase.english }
}

pub table prompt_in(language: Language, question: Question) -> Text {
  :spanish | :housing => "¿Dónde se está quedando su familia ahora?"
  :spanish | :custody => "¿Quién tiene la custodia de este menor?"
  _        | _        => question.prompt
}

pub table label_in(language: Language, answer: Answer) -> Text {
  :spanish | :chose(:own_home)       => "En nuestra vivienda estable, propia o alquilada"
  :spanish | :chose(:temporary_home) => "En un lugar temporal: con otros, o en un motel, albergue o auto"
  :spanish | :chose(:parent)         => "Yo, como su madre o padre, sin orden judicial"
  :spanish | :chose(:guardian)       => "Un familiar o tutor, o su madre o padre por orden judicial"
  :spanish | :chose(:foster_carer)   => "Una familia de acogida o una agencia"
  :spanish | :dont_know(_)           => "No sé"
  :spanish | :rather_not_say(_)      => "Prefiero no decirlo"
  _        | _                       => answer.label()
}

test "every card is translated in full" {
  for question in Question.all.filter(asked => asked.is_delicate) {
    expect prompt_in(:spanish, question) != question.prompt
    expect question.choices().all(choice => label_in(:spanish, :chose(choice)) != choice.label)
  }
}
