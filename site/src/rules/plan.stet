// A family seen as a whole.
import ./admissions_key { Step, next_step }
import ./family { Family }

// How far one child has got.
pub data Standing { label: Text, step: Step }

pub fn standings(family: Family) -> List<Standing> {
  List.filled_by(family.children.size, child => Standing {
    label: family.children[child].label(),
    step: next_step(family.answers_for(child)),
  })
}
