// What workers say about the reason that they were given, and about their box mates.
import ../rules/day { Day, Outcome }
import ../rules/reaction { Fit }
import ../rules/request { Kind }
import ../rules/stamp { Answer, Reason }
import ./voices

pub fn about_answer(outcome: Outcome) -> Text {
  if not outcome.request.is_appeal { return response(outcome) }
  "{voices.asking_again(outcome.request.sender)} {response(outcome)}"
}

fn response(outcome: Outcome) -> Text {
  :answered(_, given) = outcome.fate else return shrug(outcome)
  match (reaction.judge(outcome.request, given), given.answer) {
    (:apt, :yes) => voices.delighted(outcome.request.sender)
    (:apt, :no) => voices.persuaded(outcome.request.sender)
    (fit, answer) =>
      retort(answer, fit == :backwards, given.reason).replace("%", outcome.request.topic)
  }
}

// It names the box mate's request that caused the feeling, and is none for a worker who's unmoved.
pub fn about_company(today: Day, outcome: Outcome) -> Text? {
  :answered(box, _) = outcome.fate else return none
  sender = outcome.request.sender
  (cause, line) = match try outcome.reaction?.company {
    :offended => (Kind.whim, voices.offended(sender))
    :inspired => (Kind.grand, voices.inspired(sender))
    :unmoved => return none
  }

  mate = try today.mates(outcome.ticket, box).first_where(other => other.kind == cause)
  line.replace("%", mate.topic)
}

// Whichever of the two the worker would say first.
pub fn foremost(today: Day, outcome: Outcome) -> Text {
  if outcome.request.is_appeal { return about_answer(outcome) }
  minds_company = outcome.reaction?.company == :offended or outcome.reaction?.fit == :apt
  if minds_company and about_company(today, outcome) is some(remark) { return remark }
  about_answer(outcome)
}

// Everything that went into a change of mood, in a few words, as in "good reason, offended".
pub fn feelings(outcome: Outcome) -> Text {
  occasion = if outcome.request.is_appeal { " on appeal" } else { "" }
  var causes = List<Text>()
  if outcome.reaction is some(felt) {
    causes.push(fit_label(felt.fit) + occasion)
    if felt.company != :unmoved { causes.push(felt.company.name) }
  } else {
    causes.push("ignored{occasion}")
  }

  if outcome.is_in_clash { causes.push("in a clash") }
  causes.join(", ")
}

table fit_label(fit: Fit) -> Str {
  :apt              => "good reason"
  :beside_the_point => "irrelevant reason"
  :backwards        => "backwards reason"
}

// What's said of a reason that doesn't fit. A % stands for the request's topic.
table retort(answer: Answer, is_backwards: Bool, reason: Reason) -> Str {
  :yes | false | :safety    => "Safer? Who are we protecting with %?"
  :yes | false | :money     => "I never promised a profit from %."
  :yes | false | :taste     => "Does the manager think I meant % as a garnish?"
  :yes | false | :tradition => "Traditional? I thought of % on the bus."
  :yes | true  | :safety    => "Safer? Even I wouldn’t stand near %."
  :yes | true  | :money     => "Has anyone shown them the bill for %?"
  :yes | true  | :taste     => "Taste better? With %? Are they well?"
  :yes | true  | :tradition => "Traditional? I was trying to shock people with %."
  :no  | false | :safety    => "Not safe? Who was ever hurt by %?"
  :no  | false | :money     => "I never asked for a penny for %."
  :no  | false | :taste     => "Taste? Nobody was asked to lick %."
  :no  | false | :tradition => "There’s no rule against %. I checked."
  :no  | true  | :safety    => "Safety was the whole point of %!"
  :no  | true  | :money     => "Money was the whole point of %!"
  :no  | true  | :taste     => "But I proposed % for the taste!"
  :no  | true  | :tradition => "Not done? My grandmother swore by %!"
}

// Nobody sends two requests in a day, so lines of their own can't come twice in a newsletter.
fn shrug(outcome: Outcome) -> Text {
  sender = outcome.request.sender
  line = if outcome.is_approved { voices.going_ahead(sender) } else { voices.giving_up(sender) }
  line.replace("%", outcome.request.topic)
}
