const handrail = Request { sender: :femi, kind: :chore, merit: :safety, snag: :money, crates: 3 }

expect judge(handrail, Stamp { answer: :yes, reason: :safety }) == :apt
expect judge(handrail, Stamp { answer: :yes, reason: :taste }) == :beside_the_point
expect judge(handrail, Stamp { answer: :yes, reason: :money }) == :backwards
expect judge(handrail, Stamp { answer: :no, reason: :money }) == :apt
expect judge(handrail, Stamp { answer: :no, reason: :tradition }) == :beside_the_point
expect judge(handrail, Stamp { answer: :no, reason: :safety }) == :backwards

expect compare_notes(:grand, []) == :unmoved
expect compare_notes(:chore, [:chore, :grand]) == :inspired
expect compare_notes(:chore, [:grand, :whim]) == :offended
expect compare_notes(:grand, [:whim]) == :offended
expect compare_notes(:whim, [:whim]) == :unmoved
expect compare_notes(:whim, [:whim, :grand]) == :inspired

expect Reaction { answer: :yes, fit: :apt, company: :inspired }.mood() == 4
expect Reaction { answer: :yes, fit: :beside_the_point, company: :unmoved }.mood() == 0
expect Reaction { answer: :no, fit: :apt, company: :unmoved }.mood() == 1
expect Reaction { answer: :no, fit: :backwards, company: :offended }.mood() == -5
