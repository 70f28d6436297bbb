// How a worker takes an answer: the word itself, the reason for it, and the company in the box.
import ./request { Kind, Request }
import ./stamp { Answer, Stamp }

pub table Fit      | mood: Int | mood_on_appeal: Int {
  apt              | 2         | 2
  beside_the_point | -1        | -2
  backwards        | -2        | -4
}

pub table Company | mood: Int {
  inspired        | 1
  unmoved         | 0
  offended        | -2
}

pub table answer_mood(answer: Answer) -> Int {
  :yes => 1
  :no  => -1
}

// A reason is backwards if it's the best argument for the other answer, as when a handrail is
// refused for not being safe.
pub fn judge(request: Request, stamp: Stamp) -> Fit {
  claim (result == :apt)
    == (stamp == Stamp { answer: :yes, reason: request.merit }
      or stamp == Stamp { answer: :no, reason: request.snag })
  claim (result == :backwards)
    == (stamp == Stamp { answer: :no, reason: request.merit }
      or stamp == Stamp { answer: :yes, reason: request.snag })

  (supporting, opposing) = match stamp.answer {
    :yes => (request.merit, request.snag)
    :no => (request.snag, request.merit)
  }

  if stamp.reason == supporting { return :apt }
  if stamp.reason == opposing { :backwards } else { :beside_the_point }
}

// Anyone with a serious request is offended to be boxed with a whim. Failing that, someone else's
// grand plan is inspiring.
pub fn compare_notes(own: Kind, mates: [Kind]) -> Company {
  claim (result == :offended) == (own != :whim and mates.has(:whim))
  claim (result == :inspired) == (result != :offended and mates.has(:grand))

  if own != :whim and mates.has(:whim) { return :offended }
  if mates.has(:grand) { :inspired } else { :unmoved }
}

pub data Reaction { answer: Answer, fit: Fit, company: Company, is_appeal: Bool = false }

pub fn Reaction.mood(self) -> Int {
  // A straight answer pleases, even a no, unless the box mates spoil it.
  claim if @fit == :apt and @company != :offended { result > 0 }

  // A nonsensical one never pleases, whatever the company.
  claim if @fit == :backwards { result <= 0 }

  answer_mood(@answer) + (if @is_appeal { @fit.mood_on_appeal } else { @fit.mood }) + @company.mood
}

// Whatever the figures are, the reason and the company each count, and in the right direction.
pub proof fn feelings_count(felt: Reaction) {
  claim Reaction { ..felt, company: :offended }.mood()
    < Reaction { ..felt, company: :unmoved }.mood()
    < Reaction { ..felt, company: :inspired }.mood()
  claim Reaction { ..felt, fit: :backwards }.mood()
    < Reaction { ..felt, fit: :beside_the_point }.mood()
    < Reaction { ..felt, fit: :apt }.mood()
}

// A poor reason always hurts more the second time, and a good one pleases no less.
pub proof fn appeals_raise_the_stakes(felt: Reaction) {
  spec first = Reaction { ..felt, is_appeal: false }.mood()
  spec second = Reaction { ..felt, is_appeal: true }.mood()
  claim if felt.fit == :apt { second == first } else { second < first }
}
