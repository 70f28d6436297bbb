// What the manager can say to a box.

pub type Answer = yes | no

// The factory only knows four reasons for anything, and each can back a yes or a no.
pub table Reason | label: Str  | for_yes: Str           | for_no: Str {
  safety         | "Safety"    | "It’s safer"           | "It isn’t safe"
  money          | "Money"     | "It’ll pay for itself" | "We can’t afford it"
  taste          | "Taste"     | "It’ll taste better"   | "It’d spoil the taste"
  tradition      | "Tradition" | "It’s traditional"     | "It’s just not done"
}

pub data Stamp { answer: Answer, reason: Reason }

pub fn Stamp.wording(self) -> Str {
  match @answer {
    :yes => @reason.for_yes
    :no => @reason.for_no
  }
}
