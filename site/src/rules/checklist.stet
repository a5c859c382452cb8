// The family pass's one checklist: what the household brings once, and what each child needs too.
import ./papers { Paper, papers_for, shows_the_address }
import ./plan { Standing }

pub data Checklist { household: List<Paper>, children: List<List<Paper>> }

// It has every paper that the results list and no other, with each of the household's just once.
pub fn checklist_for(standings: [Standing]) -> Checklist {
  claim every paper: Paper {
    result.household.has(paper)
      == (is_the_households(paper) and any standing in standings { is_listed(standing, paper) })
  }

  claim every paper: Paper { result.household.count_of(paper) <= 1 }
  claim result.children.size == standings.size
  claim every position, standing in standings {
    result.children[position] == match standing.step {
      :go_to_desk(route) =>
        papers_for(standing.spoken, route).filter(paper => not is_the_households(paper))
      else => []
    }
  }

  results = standings.map(papers_of)
  Checklist {
    household: Paper.all.filter(
      paper => is_shared(paper) and results.any(papers => papers.has(paper))
    ),
    children: results.map(papers => papers.filter(paper => not is_shared(paper))),
  }
}

fn is_shared(paper: Paper) -> Bool {
  paper is :photo_id | :bill | :any_mail | :bill_or_mail | :staff_badge
}

fn papers_of(standing: Standing) -> List<Paper> {
  if standing.step is :go_to_desk(route) { papers_for(standing.spoken, route) } else { [] }
}

spec fn is_the_households(paper: Paper) -> Bool {
  paper is :photo_id | :staff_badge or shows_the_address(paper)
}

spec fn is_listed(standing: Standing, paper: Paper) -> Bool {
  standing.step is :go_to_desk(route) and papers_for(standing.spoken, route).has(paper)
}
