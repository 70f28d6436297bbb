// Sorts a finished day into the newsletter's stories.
import ../rules/day { Day, Outcome }
import ../rules/request { Request, Resource }
import ./phrases { capitalized, listed, signed }

pub data Clash { resource: Resource, parties: List<Outcome> }

// Each request is in one of the three lists. The biggest news comes first.
pub data Edition { clashes: List<Clash>, happened: List<Outcome>, shelved: List<Outcome> }

pub fn of(today: Day) -> Edition {
  // No request is left out of the paper, or printed under the wrong heading.
  claim every outcome in today.outcomes() {
    result.shelved.has(outcome) == not outcome.is_approved
      and result.happened.has(outcome) == (outcome.is_approved and not outcome.is_in_clash)
  }

  claim every outcome in today.outcomes() {
    if outcome.is_in_clash {
      any clash in result.clashes {
        clash.resource == outcome.request.needs and clash.parties.has(outcome)
      }
    }
  }

  claim every clash in result.clashes {
    every party in clash.parties {
      today.outcomes().has(party) and party.is_in_clash and party.request.needs == clash.resource
    }
  }

  outcomes = today.outcomes()
  clashes = Resource.all.map(resource => Clash {
    resource,
    parties: outcomes.filter(it => it.is_in_clash and it.request.needs == resource),
  })

  prove every outcome in outcomes {
    if outcome.is_in_clash and outcome.request.needs is some(resource) {
      clashes[Int(resource)].resource == resource and clashes[Int(resource)].parties.has(outcome)
    }
  }

  Edition {
    clashes: clashes
      .filter(clash => not clash.parties.is_empty())
      .sorted_by(clash => clash.crates()),
    happened: outcomes
      .filter(it => it.is_approved and not it.is_in_clash)
      .sorted_by(it => -it.crates().abs()),
    shelved: outcomes.filter(it => not it.is_approved),
  }
}

pub fn Edition.headline(self) -> Text {
  if @clashes.first() is some(clash) { return clash.headline() }
  best = @happened.first_where(it => it.crates() > 0)
  worst = @happened.first_where(it => it.crates() < 0)
  match (best, worst) {
    (some(good), some(bad)) => "Joy over {good.request.topic}, inquiry into {bad.request.topic}"
    (some(good), none) => "Three cheers for {good.request.topic}"
    (none, some(bad)) => "Questions asked about {bad.request.topic}"
    (none, none) => if @happened.first() is some(idle) {
      "Much ado about {idle.request.topic}"
    } else {
      "Nothing happens at chocolate factory"
    }
  }
}

// The requests that the headline names, for the front page's picture.
pub fn Edition.pictured(self) -> List<Outcome> {
  if @clashes.first() is some(clash) { return clash.parties }
  if @happened.first() is some(biggest) and biggest.crates() == 0 { return [biggest] }
  [1, -1].filter_map(sign => @happened.first_where(it => it.crates() * sign > 0))
}

pub fn Clash.crates(self) -> Int { @parties.sum(party => party.crates()) }

fn Clash.headline(self) -> Text {
  "{capitalized(listed(@parties.map(party => party.request.topic)))} {collision(@resource)}"
}

pub fn Clash.story(self) -> Text {
  claims = @parties.map(party => {
    got = if party.fate == :fell { "just took" } else { "was promised" }
    "{party.request.sender.first_name} {got} it for {party.request.topic}."
  })

  "{claims.join(" ")} {aftermath(@resource)}"
}

// Who decided, as in "Otto, approved in box 2".
pub fn byline(outcome: Outcome) -> Text {
  how = match (outcome.fate, outcome.is_approved) {
    (:answered(box, _), true) => "approved in box {box + 1}"
    (:answered(box, _), false) => "refused in box {box + 1}"
    (:fell, true) => "went ahead unanswered"
    (:fell, false) => "gave up unanswered"
  }

  "{outcome.request.sender.first_name}, {how}{if outcome.request.is_appeal { ", on appeal" } else { "" }}"
}

// How much of the figure that's printed for these requests is down to spirits, if any is. A clash
// can swallow the difference.
pub fn spirits_note(outcomes: [Outcome]) -> Text? {
  shares = outcomes.filter_map(outcome => {
    request = outcome.request
    as_usual = Outcome { ..outcome, request: Request { ..request, spirits: :usual } }
    change = if outcome.is_approved {
      outcome.crates() - as_usual.crates()
    } else {
      request.spirits.crates
    }

    if change == 0 { return none }
    some("{signed(change)} for {request.sender.first_name}’s {request.spirits.name} spirits")
  })

  if shares.is_empty() { none } else { "That includes {listed(shares)}." }
}

// Such as "Dot (the milk race) and Otto (the pipe repair)".
pub fn appellants(appeals: [Request]) -> Text {
  listed(appeals.map(appeal => "{appeal.sender.first_name} ({appeal.topic})"))
}

// What would have come of a shelved request, if it had gone ahead and nothing else had changed.
pub fn might_have_been(today: Day, outcome: Outcome) -> Text {
  worth = effect(outcome.request.worth())
  if outcome.request.needs is some(resource) and today.is_contested(outcome.ticket) {
    "would have clashed over the {resource.label}, or {worth} without the clash."
  } else {
    "would have {worth}."
  }
}

fn effect(crates: Int) -> Text {
  if crates == 0 { return "made no difference" }
  "{if crates > 0 { "made" } else { "cost" }} {crates.abs().with_noun("crate", "crates")}"
}

table collision(resource: Resource) -> Str {
  :vat    => "end up in same vat"
  :van    => "leave in same van"
  :oven   => "go into same oven"
  :ladder => "meet halfway up ladder"
  :yard   => "collide in yard"
}

table aftermath(resource: Resource) -> Str {
  :vat    => "The mixture has since set, and a man is coming with a drill."
  :van    => "It was last seen circling the roundabout, signaling both ways."
  :oven   => "The fire brigade called the smell “confusing.”"
  :ladder => "Nobody would climb down first, and sandwiches are being thrown up to them."
  :yard   => "The standoff lasted until dusk, and was won by a goose."
}
