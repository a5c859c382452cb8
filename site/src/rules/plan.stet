// A family seen as a whole: how far each child has got, and the stops that they'll make together.
import ./admissions_key { Step, next_step }
import ./family { Family }
import ./papers { Paper, papers_for }
import ./routes { Desk }

pub data Standing { key number: Int, label: Text, step: Step, papers: List<Paper> }

pub fn standings(family: Family) -> List<Standing> {
  List.filled_by(family.children.size, position => standing(family, position))
}

fn standing(family: Family, position: Int) -> Standing {
  child = family.children[position]
  answers = family.answers_for(position)
  Standing {
    number: child.number,
    label: child.label(),
    step: next_step(answers),
    papers: papers_for(answers),
  }
}

pub type Place = indoors | desk(Desk)

// This is none while there are still questions to ask.
pub fn Standing.place(self) -> Place? {
  match @step {
    :go_indoors => :indoors
    :go_to_desk(route) => :desk(route.desk)
    :ask_aloud(_) | :show_card(_) => none
  }
}

// The conversation indoors comes first, since it may send a child to a sibling's desk.
pub fn stops(children: [Standing]) -> List<Place> {
  var places = Desk.all.map(desk => Place.desk(desk))
  places.insert(0, :indoors)
  places.filter(place => children.any(child => child.place() == some(place)))
}
