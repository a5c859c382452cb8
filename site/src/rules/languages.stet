// What a parent reads for themselves comes in two languages: the cards, which they can't ask about
// without being overheard, and the pass that they take away.
import ./answers { Answer }
import ./family { Family }
import ./papers { Paper }
import ./plan { Place, Standing, standings_of }
import ./questions { Question }
import ./routes { Desk }

pub table Language | code: Str | own_name: Str {
  english          | "en"      | "English"
  spanish          | "es"      | "Español"
}

pub fn Language.other(self) -> Language {
  if self is :english { :spanish } else { :english }
}

// The result and the plan take their English from here too, wherever they say what the pass does.
pub table Phrase  | english: Str                         | spanish: Str {
  about           | "About"                              | "Sobre"
  household       | "your household"                     | "su hogar"
  this_child      | "this child"                         | "este menor"
  just_tap        | "Just tap, with no need to speak."   | "Solo toque, no hace falta hablar."
  may_apply       | "You can apply whatever you answer." | "Ninguna respuesta impide la solicitud."
  close           | "Close without answering"            | "Cerrar sin responder"
  thanks          | "Thank you. Your answer is hidden."  | "Gracias. Su respuesta está oculta."
  go_on           | "Continue"                           | "Continuar"
  pass            | "Family pass"                        | "Pase familiar"
  school          | "Linden School"                      | "Escuela Linden"
  stops           | "Where to go"                        | "Adónde ir"
  form            | "form"                               | "formulario"
  conversation    | "a private conversation"             | "una conversación privada"
  checklist       | "Have ready"                         | "Tenga a mano"
  whole_household | "Household"                          | "Hogar"
  any_papers      | "Bring whatever papers you have"     | "Traiga los documentos que tenga"
  go_anyway       | "Missing something? Go anyway."      | "¿Le falta algo? Vaya de todos modos."
  more_below      | "More below"                         | "Hay más abajo"
  code            | "Your code"                          | "Su código"
  print           | "Print"                              | "Imprimir"
  close_pass      | "Close"                              | "Cerrar"
}

pub fn Language.say(self, phrase: Phrase) -> Text {
  if self is :spanish { phrase.spanish } else { phrase.english }
}

pub table prompt_in(language: Language, question: Question) -> Text {
  :spanish | :housing => "¿Dónde se está quedando su familia ahora?"
  :spanish | :custody => "¿Quién tiene la custodia de este menor?"
  _        | _        => question.prompt
}

pub table label_in(language: Language, answer: Answer) -> Text {
  :spanish | :chose(:own_home)       => "En nuestra vivienda estable, propia o alquilada"
  :spanish | :chose(:temporary_home) => "En un lugar temporal: con otros, o en un motel, albergue o auto"
  :spanish | :chose(:parent)         => "Yo, como su madre o padre, sin orden judicial"
  :spanish | :chose(:guardian)       => "Un familiar o tutor, o su madre o padre por orden judicial"
  :spanish | :chose(:foster_carer)   => "Una familia de acogida o una agencia"
  :spanish | :dont_know(_)           => "No sé"
  :spanish | :rather_not_say(_)      => "Prefiero no decirlo"
  _        | _                       => answer.label()
}

pub fn child_in(language: Language, standing: Standing) -> Text {
  if language is :spanish and not standing.is_named {
    "Menor {standing.number}"
  } else {
    standing.label
  }
}

// A child's line at a stop, as far as the form's number, which the pass sets in bold.
pub fn errand_in(language: Language, standing: Standing) -> Text {
  errand = if standing.step is :go_to_desk(_) { Phrase.form } else { Phrase.conversation }
  "{child_in(language, standing)}: {language.say(errand)}"
}

// The line at the top of a card, which says whom it's about.
pub fn about_in(
  language: Language,
  question: Question,
  standings: [Standing],
  position: Int,
) -> Text {
  standing = standings[position]
  about = language.say(:about)
  if question.scope is :household { return "{about} {language.say(:household)}" }
  if standing.is_named { return "{about} {standing.label}" }
  if standings.size == 1 { return "{about} {language.say(:this_child)}" }
  "{about} {child_in(language, standing)}{starting_in(language, standing.spoken.get(:grade))}"
}

table starting_in(language: Language, grade: Answer?) -> Text {
  :english | some(:chose(choice))        => ", starting {choice.label}"
  :spanish | some(:chose(:pre_k))        => ", que empieza prekínder"
  :spanish | some(:chose(:kindergarten)) => ", que empieza kínder"
  :spanish | some(:chose(:grade_school)) => ", que empieza un grado de 1.º a 5.º"
  _        | _                           => ""
}

// A parent who took one sibling's card for another's would get the wrong form for both.
pub proof fn unnamed_siblings_cards_differ(
  family: Family,
  language: Language,
  one: Int,
  other: Int,
) {
  spec standings = standings_of(family)

  require 0 <= one < other < standings.size
  require not standings[one].is_named and not standings[other].is_named

  claim about_in(language, :custody, standings, one)
    != about_in(language, :custody, standings, other)

  // Each line has its child's number just after "About Child " or "Sobre Menor ".
  spec number_at = "About Child ".size
  number_reads_back_at(about_in(language, :custody, standings, one), number_at, one + 1)
  number_reads_back_at(about_in(language, :custody, standings, other), number_at, other + 1)
}

pub table place_in(language: Language, place: Place) -> Text {
  :english | :indoors    => "Indoors, in the Welcome Room"
  :english | :desk(desk) => "Desk {desk.number}, {desk.place}"
  :spanish | :indoors    => "Adentro, en la Sala de Bienvenida"
  :spanish | :desk(desk) => "Mesa {desk.number}, {spanish_place(desk)}"
}

table spanish_place(desk: Desk) -> Str {
  :flagpole => "junto al asta de la bandera"
  :tree     => "bajo el tilo"
  :sandbox  => "junto al arenero"
  :court    => "en la cancha"
}

pub table paper_in(language: Language, paper: Paper) -> Text {
  :english | _                      => paper.label
  :spanish | :photo_id              => "Su identificación con foto"
  :spanish | :contacts              => "Dos contactos de emergencia"
  :spanish | :vaccinations          => "Registro de vacunas"
  :spanish | :bill                  => "Contrato de alquiler o factura de servicios"
  :spanish | :any_mail              => "Cualquier correspondencia a su nombre"
  :spanish | :bill_or_mail          => "Contrato de alquiler o factura, o bien cualquier correspondencia a su nombre"
  :spanish | :certificate           => "Acta de nacimiento"
  :spanish | :any_record            => "Cualquier documento oficial con el nombre del menor"
  :spanish | :certificate_or_record => "Acta de nacimiento, o bien cualquier documento oficial con el nombre del menor"
  :spanish | :report_card           => "Última boleta de calificaciones"
  :spanish | :school_records        => "Expediente escolar, en cualquier idioma"
  :spanish | :work_sample           => "Una muestra de escritura del menor"
  :spanish | :zone_letter           => "Carta de la escuela de su zona"
  :spanish | :staff_badge           => "Credencial de empleado del distrito"
  :spanish | :release_letter        => "Carta de su propio distrito"
}

test "every paper has Spanish words of its own" {
  labels = Paper.all.map(paper => paper_in(:spanish, paper))
  expect Set.of(labels).size == Paper.all.size
  expect not Paper.all.any(paper => labels.has(paper.label))
}

test "every card is translated in full" {
  for question in Question.all.filter(asked => asked.is_delicate) {
    expect prompt_in(:spanish, question) != question.prompt
    expect question.choices().all(choice => label_in(:spanish, :chose(choice)) != choice.label)
  }
}
