// What workers say about the reason that they were given, and about their box mates.
import ../rules/day { Day, Outcome }
import ../rules/reaction { Fit }
import ../rules/request { Kind }
import ../rules/stamp { Answer, Reason }
import ../rules/worker { Worker }

pub fn about_reason(outcome: Outcome) -> Text? {
  :answered(_, given) = outcome.fate else return none
  fit = try outcome.reaction?.fit
  retort(given.answer, fit, given.reason).replace("%", outcome.request.topic)
}

// It names the box mate's request that caused the feeling, and is none for a worker who's unmoved.
pub fn about_company(today: Day, outcome: Outcome) -> Text? {
  :answered(box, _) = outcome.fate else return none
  sender = outcome.request.sender
  (cause, line) = match try outcome.reaction?.company {
    :offended => (Kind.whim, complaint(sender))
    :inspired => (Kind.grand, rapture(sender))
    :unmoved => return none
  }

  mate = try today.mates(outcome.ticket, box).first_where(other => other.kind == cause)
  line.replace("%", mate.topic)
}

// Whichever of the two the worker would say first.
pub fn foremost(today: Day, outcome: Outcome) -> Text? {
  felt = try outcome.reaction
  minds_company = felt.company == :offended or (felt.company == :inspired and felt.fit == :apt)
  if minds_company { about_company(today, outcome) } else { about_reason(outcome) }
}

// Everything that went into a change of mood, in a few words, as in "good reason, offended".
pub fn feelings(outcome: Outcome) -> Text {
  var causes = List<Text>()
  if outcome.reaction is some(felt) {
    causes.push(fit_label(felt.fit))
    if felt.company != :unmoved { causes.push(felt.company.name) }
  } else {
    causes.push("ignored")
  }

  if outcome.is_in_clash { causes.push("in a clash") }
  causes.join(", ")
}

table fit_label(fit: Fit) -> Str {
  :apt              => "good reason"
  :beside_the_point => "irrelevant reason"
  :backwards        => "backwards reason"
}

// In all the lines below, % stands for a request's topic.
table retort(answer: Answer, fit: Fit, reason: Reason) -> Str {
  :yes | :apt              | :safety    => "Safer! That’s just what I said."
  :yes | :apt              | :money     => "At last, a manager who can add."
  :yes | :apt              | :taste     => "Somebody up there has a palate."
  :yes | :apt              | :tradition => "The Founder would be proud."
  :yes | :beside_the_point | :safety    => "Safer? Who are we protecting with %?"
  :yes | :beside_the_point | :money     => "I never promised a profit from %."
  :yes | :beside_the_point | :taste     => "Does the manager think I meant % as a garnish?"
  :yes | :beside_the_point | :tradition => "Traditional? I thought of % on the bus."
  :yes | :backwards        | :safety    => "Safer? Even I wouldn’t stand near %."
  :yes | :backwards        | :money     => "Has anyone shown them the bill for %?"
  :yes | :backwards        | :taste     => "Taste better? With %? Are they well?"
  :yes | :backwards        | :tradition => "Traditional? I was trying to shock people with %."
  :no  | :apt              | :safety    => "Fair enough. I do like having fingers."
  :no  | :apt              | :money     => "Fair enough. I’ve seen the books."
  :no  | :apt              | :taste     => "Fair enough. I wouldn’t eat it either."
  :no  | :apt              | :tradition => "Fair enough. People would have talked."
  :no  | :beside_the_point | :safety    => "Not safe? Who was ever hurt by %?"
  :no  | :beside_the_point | :money     => "I never asked for a penny for %."
  :no  | :beside_the_point | :taste     => "Taste? Nobody was asked to lick %."
  :no  | :beside_the_point | :tradition => "There’s no rule against %. I checked."
  :no  | :backwards        | :safety    => "Safety was the whole point of %!"
  :no  | :backwards        | :money     => "Money was the whole point of %!"
  :no  | :backwards        | :taste     => "But I proposed % for the taste!"
  :no  | :backwards        | :tradition => "Not done? My grandmother swore by %!"
}

table complaint(worker: Worker) -> Str {
  :mabel  => "Forty years here, and I’m filed with %."
  :otto   => "Boxed with %. I need to go and hit a pipe."
  :priya  => "I have a doctorate, and I was put with %."
  :cedric => "I see I’ve been entered in the same column as %."
  :dot    => "In with %? I’ll be in the van, sulking."
  :femi   => "Being boxed with % is going in the accident book."
  :greta  => "Next to %! I am quietly smoldering."
  :hugo   => "One does not pair my work with %."
  :ines   => "I wrapped it so nicely, and it went in with %."
  :jun    => "I was serious for once, and I got put with %."
  :walter => "History will record that I was shelved with %."
  :lola   => "I can’t be seen in a box with %."
  :nigel  => "I’ll be up all night about %. More than usual."
  :yuki   => "So I’m from the same mold as %. I see."
}

table rapture(worker: Worker) -> Str {
  :mabel  => "In with %! I feel sixty again."
  :otto   => "Hearing about % has got my steam up."
  :priya  => "Since reading about %, I’ve filled two notebooks."
  :cedric => "After %, I may try a colored pen."
  :dot    => "Riding with %! I’m taking the fast road home."
  :femi   => "Thinking about %, I very nearly ran."
  :greta  => "Sharing with % has lit a fire under me."
  :hugo   => "Ah, %. Bold, with a long finish. I am moved."
  :ines   => "I keep thinking about %, and tying bigger bows."
  :jun    => "Same box as %! I’ve told my mom."
  :walter => "To think that I was there, in the box, with %."
  :lola   => "Me and %? Darling, that’s a campaign."
  :nigel  => "I lay awake all day dreaming of %."
  :yuki   => "After %, I see shapes in everything."
}
