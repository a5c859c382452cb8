// One family: the answers that its children share, and each child's own.
import ./answers { Answer, Answers, combined }
import ./questions { Question }

pub type Child { pub readonly name: Text = "", own: Answers = Answers() }

pub type Family { household: Answers, pub readonly children: List<Child> }
  claim @children.size >= 1

pub fn Family.new() -> Family {
  claim result.children.size == 1 and result.children[0].name == ""
  claim every question: Question { result.answer(0, question) is none }

  Family { household: Answers(), children: [Child {}] }
}

// The children are unnamed.
pub fn Family.restored(household: Answers, own: [Answers]) -> Family {
  require own.size >= 1
  claim result.children.size == own.size
  claim every position, child in result.children {
    child.name == "" and result.answers_for(position) == combined(household, own[position])
  }

  Family { household, children: own.map(answers => Child { own: answers }) }
}

// Throughout the program, a `position` is an index into `children`, and so a place among the tabs.
pub fn Family.answers_for(self, position: Int) -> Answers {
  combined(@household, @children[position].own)
}

// A child's number stands in for a name. It's their place in the list, which is all a code keeps.
pub fn Family.label(self, position: Int) -> Text {
  name = @children[position].name
  if name.is_blank() { "Child {position + 1}" } else { name.trim() }
}

fn Family.answer(self, position: Int, question: Question) -> Answer? {
  @answers_for(position).get(question)
}

spec fn reaches(question: Question, position: Int, other: Int) -> Bool {
  other == position or question.scope is :household
}

pub fn Family.record(edit self, position: Int, answer: Answer) {
  require 0 <= position < @children.size
  claim @children.size == old @children.size
  claim every other, was in old @children { @children[other].name == was.name }

  claim every other in 0..@children.size {
    every question: Question {
      if question == answer.question() and reaches(question, position, other) {
        @answer(other, question) == some(answer)
      } else {
        @answer(other, question) == (old self).answer(other, question)
      }
    }
  }

  match answer.question().scope {
    :household => @household = @household.plus(answer)
    :child => @children[position].own = @children[position].own.plus(answer)
  }
}

pub fn Family.erase(edit self, position: Int, erased: Question) {
  require 0 <= position < @children.size
  claim @children.size == old @children.size
  claim every other, was in old @children { @children[other].name == was.name }

  claim every other in 0..@children.size {
    every question: Question {
      if question == erased and reaches(question, position, other) {
        @answer(other, question) is none
      } else {
        @answer(other, question) == (old self).answer(other, question)
      }
    }
  }

  match erased.scope {
    :household => @household = @household.without(erased)
    :child => @children[position].own = @children[position].own.without(erased)
  }
}

// Every answer goes back to what it was in `earlier`. The names stay as they are now.
pub fn Family.put_back(edit self, earlier: Family) {
  require earlier.children.size == @children.size
  claim @children.size == old @children.size
  claim every position, was in old @children {
    @children[position].name == was.name and @answers_for(position) == earlier.answers_for(position)
  }

  @household = earlier.household
  for position, edit child in @children { child.own = earlier.children[position].own }
}

pub fn Family.add_sibling(edit self) {
  spec sibling = old @children.size
  claim @children.size == sibling + 1
  claim @household == old @household and @children[..sibling] == old @children
  claim every question: Question {
    @answer(sibling, question)
      == if question.scope is :household { @answer(0, question) } else { none }
  }

  @children.push(Child {})
}

pub fn Family.remove(edit self, position: Int) {
  require 0 <= position < @children.size and @children.size >= 2
  claim @household == old @household
  claim @children == (old @children)[..position] + (old @children)[position + 1..]

  _ = @children.remove(position)
}

pub fn Family.rename(edit self, position: Int, name: Str) {
  require 0 <= position < @children.size
  claim @household == old @household and @children.size == old @children.size
  claim every other, was in old @children {
    @children[other] == if other == position { Child { ..was, name } } else { was }
  }

  @children[position].name = name
}

// Whether two families have as many children, who have said the same aloud, in the same order.
pub spec fn Family.said_the_same(self, other: Family) -> Bool {
  @children.size == other.children.size and every position in 0..@children.size {
    @answers_for(position).said_the_same(other.answers_for(position))
  }
}

// The same, and with the same names, so that only the cards can differ.
pub spec fn differ_only_in_taps(one: Family, other: Family) -> Bool {
  one.said_the_same(other)
    and every position, child in one.children { child.name == other.children[position].name }
}
