// What a worker asks the manager for.
import json { Json }
import ./stamp { Reason }
import ./worker { Worker }

// How seriously a request takes itself, which has nothing to do with whether it's a good idea.
pub table Kind | label: Str {
  grand        | "Grand plan"
  chore        | "Chore"
  whim         | "Whim"
}

// The factory has one of each, and a request that uses one has it for the whole day.
pub table Resource | label: Str {
  vat              | "vat"
  van              | "van"
  oven             | "oven"
  ladder           | "ladder"
  yard             | "yard"
}

pub type Crates = Int where -9 <= it <= 9

// How a worker comes in after yesterday's company, and what that adds to their request's worth.
pub table Spirits | crates: Int {
  good            | 2
  usual           | 0
  bad             | -2
}

pub data Request {
  sender: Worker,
  kind: Kind,
  // The best reason to say yes, and the best reason to say no.
  merit: Reason,
  snag: Reason,
  needs: Resource? = none,
  // What the factory usually gains or loses if it goes ahead undisturbed.
  crates: Crates,
  // How it's asked for, what people call it afterward, and what the newsletter says if it happens.
  ask: Text = "",
  topic: Text = "",
  story: Text = "",
  // Whether it's back for a second asking, after a poor refusal yesterday.
  is_appeal: Bool = false,
  spirits: Spirits = :usual,
} where merit != snag

Request is Json

// What it gains or loses today, if it goes ahead undisturbed.
pub fn Request.worth(self) -> Int { @crates + @spirits.crates }

// Nobody has sent two of these.
pub spec fn one_each(requests: [Request]) -> Bool {
  every sender: Worker { requests.count(request => request.sender == sender) <= 1 }
}

pub proof fn senders_differ(requests: [Request]) {
  require one_each(requests)
  claim every later in 0..requests.size {
    every earlier in 0..later { requests[earlier].sender != requests[later].sender }
  }
}
