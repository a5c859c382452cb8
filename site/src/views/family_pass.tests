import test_tabs { css, open_tab, role }
import ../clerk {
  go_anyway, heading, here, name_field, pass_checklist, pass_code, pass_stops, tap, times_on_screen,
}
import ../families { ana_ben_and_cy, new_child, new_kindergartner }

with test_tabs

test "the pass has the stops in the plan's order, and one checklist in the tabs' order" {
  tab = ana_ben_and_cy()
  clerks_side = css(".notes, .route, [role=tab]")
  expect tab.count(clerks_side) > 0
  tap(tab, ["Family pass"])
  expect pass_stops(tab) == [
    "Desk 1, by the flagpole", "Cy: form E-11",
    "Desk 2, under the linden tree", "Ben: form E-21",
    "Desk 3, beside the sandbox", "Ana: form E-33",
  ]
  expect pass_checklist(tab) == [
    "Household", "Your photo ID", "Lease or utility bill",
    "Ana", "Vaccination record", "Birth certificate",
    "Ben", "Vaccination record", "Birth certificate", "Last report card",
    "Cy", "Two emergency contacts",
  ]
  expect tab.count(role(:checkbox)) == 8 and tab.count(clerks_side) == 0
}

test "the staff badge is listed once, and only when some child's form needs it" {
  tab = new_child(["Outside Millbrook", "Yes", here, "Not with me"], cards: [:guardian])
  tap(tab, ["Family pass"])
  ward: List<Text> = ["Child 1", "Vaccination record", "Any official paper that names the child"]
  expect pass_stops(tab) == ["Desk 3, beside the sandbox", "Child 1: form E-32"]
  expect pass_checklist(tab) == ["Household", "Your photo ID", "Lease or utility bill"] + ward

  tap(tab, ["Close"])
  for _ in 0..2 { tap(tab, ["Add a sibling", "No, new here", here]) }

  tap(tab, ["Family pass"])
  expect pass_stops(tab) == [
    "Desk 3, beside the sandbox", "Child 1: form E-32",
    "Desk 4, on the ball court", "Child 2: form E-42", "Child 3: form E-42",
  ]
  expect pass_checklist(tab)
    == ["Household", "Your photo ID", "Lease or utility bill", "District staff badge"]
      + ward
      + ["Child 2", "Vaccination record", "Birth certificate"]
      + ["Child 3", "Vaccination record", "Birth certificate"]
}

test "the pass is offered only while every child has somewhere to go, and indoors comes first" {
  tab = open_tab("/")
  expect not tab.is_visible("Family pass")
  tap(tab, ["Yes, returning"])
  expect tab.is_visible("Family pass")
  tap(tab, ["Add a sibling"])
  expect not tab.is_visible("Family pass")
  tap(tab, ["Don’t know", "Family pass"])
  expect pass_stops(tab) == [
    "Indoors, in the Welcome Room", "Child 2: a private conversation",
    "Desk 1, by the flagpole", "Child 1: form E-11",
  ]
  expect pass_checklist(tab) == [
    "Household", "Your photo ID",
    "Child 1", "Two emergency contacts",
    "Child 2", "Bring whatever papers you have",
  ]
  expect tab.count(role(:checkbox)) == 2
}

test "the pass says once to go anyway, in its own language, if any child has a desk" {
  (desk, indoors) = ("Yes, returning", "Don’t know")
  (first, second, times) =
    each((desk, desk, 1), (desk, indoors, 1), (indoors, desk, 1), (indoors, indoors, 0))
  spanish = "¿Le falta algo? Vaya de todos modos."
  tab = open_tab("/")
  tap(tab, [first, "Add a sibling", second, "Family pass"])
  expect (times_on_screen(tab, go_anyway), times_on_screen(tab, spanish)) == (times, 0)
  tap(tab, ["Español"])
  expect (times_on_screen(tab, go_anyway), times_on_screen(tab, spanish)) == (0, times)
}

test "Close and Escape return to where the clerk was" {
  set_time_limit(120s)
  tab = ana_ben_and_cy()
  tap(tab, [each("Ben Desk 2", "Everyone Family plan", "Coming from The Linden zone")])
  before = tab.screen()
  tap(tab, ["Family pass", "Español", "Cerrar"])
  expect tab.screen() == before
  tap(tab, ["Family pass"])
  tab.press("escape")
  expect tab.screen() == before
}

test "the pass shares the cards' language, until the next family" {
  tab = new_kindergartner(papers: ["Not with me", here])
  tap(tab, ["Show the card", "Español"])
  tap(tab, [css(".reply", showing: "vivienda estable"), "Continuar"])
  tab.type(name_field, "Ana")
  tap(tab, ["Add a sibling", "Don’t know", "Family pass"])
  expect tab.attribute(css("dialog"), "lang") == "es"
  code = pass_code(tab)
  expect tab.texts(css(".code")) == ["Su código {code}"]
  expect tab.texts(css("header div > *, h2, button")) == [
    "Pase familiar", "Escuela Linden", "Adónde ir", "Tenga a mano", "English", "Imprimir", "Cerrar",
  ]
  expect pass_stops(tab) == [
    "Adentro, en la Sala de Bienvenida", "Menor 2: una conversación privada",
    "Mesa 3, junto al arenero", "Ana: formulario E-33",
  ]
  expect pass_checklist(tab) == [
    "Hogar", "Su identificación con foto", "Cualquier correspondencia a su nombre",
    "Ana", "Registro de vacunas", "Acta de nacimiento",
    "Menor 2", "Traiga los documentos que tenga",
  ]

  tap(tab, ["English"])
  expect pass_stops(tab)[2..] == ["Desk 3, beside the sandbox", "Ana: form E-33"]
  expect pass_code(tab) == code
  tap(tab, ["Español", "Cerrar"])
  expect heading(tab) == "Let’s finish this indoors."
  tap(tab, ["Add a sibling", "No, new here", "Pre-K", "Not with me", "Show the card"])
  expect tab.is_visible("¿Quién tiene la custodia de este menor?")
  tap(tab, ["No sé", "Continuar", "Next family", "Yes, returning", "Family pass"])
  expect tab.texts(css("h1, button")) == ["Family pass", "Español", "Print", "Close"]
}

test "a tick goes when the pass closes, and the code stays the same" {
  tab = open_tab("/")
  tap(tab, ["Yes, returning", "Family pass"])
  expect pass_code(tab) == "2752-ZVD6-5"
  tap(tab, ["Your photo ID"])
  expect tab.is_checked("Your photo ID") and tab.count(css("input:checked")) == 1
  tap(tab, ["Close", "Family pass"])
  expect tab.count(css("input:checked")) == 0 and pass_code(tab) == "2752-ZVD6-5"
}
