import ../rules/reaction { Reaction }
import ../rules/request { Request }
import ../rules/stamp { Stamp }
import ../rules/worker { Worker }

// What Femi says when his handrail, which has this pro and this con, gets this stamp.
fn reply(merit: Reason, snag: Reason, given: Stamp) -> Text {
  request = Request { sender: :femi, kind: :chore, merit, snag, crates: 3, topic: "the handrail" }
  about_answer(Outcome {
    ticket: 0,
    request,
    fate: :answered(0, given),
    reaction: Reaction {
      answer: given.answer,
      fit: reaction.judge(request, given),
      company: :unmoved,
    },
    is_approved: given.answer == :yes,
    is_in_clash: false,
  })
}

test "a worker's reply depends on how the stamp fits their own request" {
  stamps = Answer.all.flat_map(answer => [Reason.safety, :money, :taste].map(reason => Stamp {
    answer,
    reason,
  }))

  expect stamps.map(given => reply(:safety, :money, given)) == [
    "Properly reasoned. I feel wonderfully secure.",
    "Has anyone shown them the bill for the handrail?",
    "Does the manager think I meant the handrail as a garnish?",
    "Safety was the whole point of the handrail!",
    "A well-signposted no. Thank you.",
    "Taste? Nobody was asked to lick the handrail.",
  ]
}

test "each way of giving a poor reason has its own retort, which names the request" {
  var retorts = Set<Text>()
  for answer in Answer.all {
    for reason in Reason.all {
      retorts.add(retort(answer, false, reason))
      retorts.add(retort(answer, true, reason))
    }
  }

  expect retorts.size == 16
  for line in retorts { expect line.has('%') }
}

fn fallen(sender: Worker, goes_ahead: Bool) -> Outcome {
  Outcome {
    ticket: 0,
    request: Request {
      sender,
      kind: :chore,
      merit: :safety,
      snag: :money,
      crates: 3,
      topic: "the handrail",
    },
    fate: :fell,
    reaction: none,
    is_approved: goes_ahead,
    is_in_clash: false,
  }
}

// They all have the same topic, so that a sentence can't pass as new just by naming another.
test "each line about a fallen request is one sentence, which names it and is nobody else's" {
  lines = Worker.all.flat_map(sender => [true, false].map(it => about_answer(fallen(sender, it))))
  expect Set.of(lines).size == 28
  for line in lines {
    expect line.contains("the handrail") and not line.contains(". ")
  }
}

test "each worker opens their word on an appeal with a second asking of their own" {
  var openings = Set<Text>()
  for sender in Worker.all {
    var appeal = fallen(sender, true)
    usual = about_answer(appeal)
    appeal.request.is_appeal = true
    opening = about_answer(appeal).strip_suffix(usual) else panic("the usual line is missing")
    expect opening.lower_ascii().contains("second")
    openings.add(opening)
  }

  expect openings.size == 14
}
