// Each worker's own way of putting things. A % stands for a request's topic: a box mate's in
// `offended` and `inspired`, and otherwise their own.
import ../rules/worker { Worker }

// After a yes, for a good reason.
pub table delighted(worker: Worker) -> Str {
  :mabel  => "Nine managers I’ve had, and this one can read."
  :otto   => "Right answer, right reason. Hmph. Good."
  :priya  => "Correct, and with the working shown."
  :cedric => "It all adds up. I may frame the lid."
  :dot    => "Green light! Knew you’d see it my way."
  :femi   => "Properly reasoned. I feel wonderfully secure."
  :greta  => "Just my thinking. I’m quite warm about it."
  :hugo   => "A crisp yes, with a well-rounded reason."
  :ines   => "Oh! They actually unwrapped it and read it."
  :jun    => "Yes? For the reason I said? No way!"
  :walter => "The Founder would have said the same."
  :lola   => "Darling, you get me."
  :nigel  => "Well, that’s made my night."
  :yuki   => "That answer fits exactly. No seam at all."
}

// After a no, for a good reason.
pub table persuaded(worker: Worker) -> Str {
  :mabel  => "Well, you’re not wrong, dear."
  :otto   => "Fair. I’d have said no to me too."
  :priya  => "A sound objection. I withdraw the paper."
  :cedric => "I’ve checked your reasoning twice. Alas."
  :dot    => "Fair enough. Reversing out."
  :femi   => "A well-signposted no. Thank you."
  :greta  => "True. I’ll let that one cool."
  :hugo   => "Bitter, but balanced. I accept it."
  :ines   => "That’s a no, but very nicely put."
  :jun    => "Oh. Yeah. I hadn’t thought of that."
  :walter => "They said the same in 1931, and rightly."
  :lola   => "Honest feedback! How thrilling."
  :nigel  => "It did seem better at four in the morning."
  :yuki   => "Yes, I see the crack in it now."
}

pub table offended(worker: Worker) -> Str {
  :mabel  => "Forty years here, and I’m filed with %."
  :otto   => "Boxed with %. I need to go and hit a pipe."
  :priya  => "I have a doctorate, and I was put with %."
  :cedric => "I see I’ve been entered in the same column as %."
  :dot    => "In with %? I’ll be in the van, sulking."
  :femi   => "Being boxed with % is going in the accident book."
  :greta  => "Next to %! I am quietly smoldering."
  :hugo   => "One does not pair my work with %."
  :ines   => "I wrapped it so nicely, and it went in with %."
  :jun    => "I was serious for once, and I got put with %."
  :walter => "History will record that I was shelved with %."
  :lola   => "I can’t be seen in a box with %."
  :nigel  => "I’ll be up all night about %. More than usual."
  :yuki   => "So I’m from the same mold as %. I see."
}

pub table inspired(worker: Worker) -> Str {
  :mabel  => "In with %! I feel sixty again."
  :otto   => "Hearing about % has got my steam up."
  :priya  => "Since reading about %, I’ve filled two notebooks."
  :cedric => "After %, I may try a colored pen."
  :dot    => "Riding with %! I’m taking the fast road home."
  :femi   => "Thinking about %, I very nearly ran."
  :greta  => "Sharing with % has lit a fire under me."
  :hugo   => "Ah, %. Bold, with a long finish. I am moved."
  :ines   => "I keep thinking about %, and tying bigger bows."
  :jun    => "Same box as %! I’ve told my mom."
  :walter => "To think that I was there, in the box, with %."
  :lola   => "Me and %? Darling, that’s a campaign."
  :nigel  => "I lay awake all day dreaming of %."
  :yuki   => "After %, I see shapes in everything."
}

// After a request has fallen, and its sender has done it anyway.
pub table going_ahead(worker: Worker) -> Str {
  :mabel  => "At my age I can’t wait about, so I got on with %."
  :otto   => "Nobody said I couldn’t, so that was % settled."
  :priya  => "Hearing no objection to %, I began the experiment."
  :cedric => "I’ve entered % under “approved by default.”"
  :dot    => "No red light for %, so I put my foot down."
  :femi   => "I assessed the risk of waiting, and proceeded with %."
  :greta  => "I wasn’t going to let % go cold."
  :hugo   => "In the silence about %, I detected a note of yes."
  :ines   => "I hope nobody minds, but I went ahead with %."
  :jun    => "I heard a thud, and thought it was a stamp for %."
  :walter => "There’s a precedent from 1908 for not waiting on %."
  :lola   => "No comment on % means yes, darling."
  :nigel  => "I saw to % while nobody was looking."
  :yuki   => "I’d already set my mind on %, and it had hardened."
}

// After a request has fallen, and its sender has dropped it.
pub table giving_up(worker: Worker) -> Str {
  :mabel  => "I’ll save % for the next manager."
  :otto   => "That’s % gone up the flue, then."
  :priya  => "I’ve recorded % as a null result."
  :cedric => "I have written off %."
  :dot    => "I’ve parked % for good."
  :femi   => "I watched % go over the edge, where there’s still no railing."
  :greta  => "I’ve taken % off the heat."
  :hugo   => "Being ignored about % leaves a long, flat aftertaste."
  :ines   => "It was probably silly of me to ask about %."
  :jun    => "I guess they were too busy for %."
  :walter => "I have filed % with the other lost causes."
  :lola   => "We’re no longer taking questions about %."
  :nigel  => "I waited up all day for news of %."
  :yuki   => "I suppose % will never take shape now."
}

// Before anything else that's said about an appeal.
pub table asking_again(worker: Worker) -> Str {
  :mabel  => "That’s the second time of asking, dear."
  :otto   => "Second time I’ve asked, that."
  :priya  => "This was my second submission."
  :cedric => "I make that a second request."
  :dot    => "Second lap for this one."
  :femi   => "I’ve now raised this a second time."
  :greta  => "I’d warmed it up for a second asking."
  :hugo   => "I offered it for a second tasting."
  :ines   => "It took courage to ask a second time."
  :jun    => "So, I asked a second time."
  :walter => "Let the record show a second asking."
  :lola   => "This was my second pitch, darling."
  :nigel  => "That’s the second night I’ve asked."
  :yuki   => "I cast the question a second time."
}
