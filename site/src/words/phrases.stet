// Small pieces of English that several views need.
import ../rules/worker { Worker }

// Such as "Otto, Dot and Jun".
pub fn listed(items: [Text]) -> Text {
  last = items.last() else return ""
  if items.size == 1 { last } else { "{items[..items.size - 1].join(", ")} and {last}" }
}

pub fn first_names(workers: [Worker]) -> Text {
  listed(workers.map(worker => "{worker.first_name}"))
}

pub fn capitalized(text: Str) -> Text {
  text.first_bytes(1).upper_ascii() + text[text.first_bytes(1).size..]
}

// A gain has a plus sign, and a loss has a true minus.
pub fn signed(amount: Int) -> Text {
  if amount > 0 { "+{amount}" } else { figure(amount) }
}

pub fn figure(amount: Int) -> Text { "{amount}".replace("-", "−") }

expect listed([]) == "" and listed(["Otto"]) == "Otto"
expect listed(["Otto", "Dot", "Jun"]) == "Otto, Dot and Jun"
expect first_names([]) == "" and first_names([:ines, :otto]) == "Inés and Otto"
expect capitalized("the cat") == "The cat" and capitalized("") == ""
expect [signed(3), signed(0), signed(-3)] == ["+3", "0", "−3"]
