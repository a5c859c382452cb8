// A family seen as a whole: how far each child has got, and the stops that they'll make together.
import ./admissions_key { Step, next_step }
import ./answers { Answers }
import ./family { Family }
import ./routes { Desk }

// What the screens may know of one child.
pub data Standing { key number: Int, label: Text, is_named: Bool, step: Step, spoken: Answers }

pub fn standings_of(family: Family) -> List<Standing> {
  claim result.size == family.children.size
  claim every position, standing in result {
    standing.label == family.label(position)
      and standing.step == next_step(family.answers_for(position))
      and standing.spoken == family.answers_for(position).spoken()
  }

  // A child's number is their place among the tabs.
  claim every position, standing in result {
    standing.number == position + 1
      and (standing.is_named or standing.label == "Child {position + 1}")
  }

  List.filled_by(family.children.size, position => standing_at(family, position))
}

fn standing_at(family: Family, position: Int) -> Standing {
  answers = family.answers_for(position)
  Standing {
    number: position + 1,
    label: family.label(position),
    is_named: not family.children[position].name.is_blank(),
    step: next_step(answers),
    spoken: answers.spoken(),
  }
}

pub type Place = indoors | desk(Desk)

// This is none while there are still questions to ask.
pub fn Standing.place(self) -> Place? {
  match @step {
    :go_indoors => :indoors
    :go_to_desk(route) => :desk(route.desk)
    :ask_aloud(_) | :show_card(_) => none
  }
}

// The conversation indoors comes first, since it may send a child to a sibling's desk.
pub fn stops(standings: [Standing]) -> List<Place> {
  claim result.has(:indoors) == any standing in standings { standing.step is :go_indoors }
  claim every desk: Desk {
    result.has(:desk(desk))
      == any standing in standings { standing.step is :go_to_desk(route) and route.desk == desk }
  }

  var places = Desk.all.map(desk => Place.desk(desk))
  places.insert(0, :indoors)
  places.filter(place => standings.any(standing => standing.place() == some(place)))
}

// The children at one stop, in the order of their tabs.
pub fn bound_for(place: Place, standings: [Standing]) -> List<Standing> {
  standings.filter(standing => standing.place() == some(place))
}
