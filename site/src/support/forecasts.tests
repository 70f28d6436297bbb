// Checks that a gesture packs a request just as its box's forecast said.
import test_tabs { BrowserTab, css }
import ../words/phrases { capitalized, listed }
import ./playing { chosen, senders_in }

// A narrow screen leaves the topic out of a forecast, and shows the sender's tag in its place.
data Forecast { senders: List<Text>, topics: List<Text>, feelings: List<Text> }

fn forecast_of(tab: BrowserTab, box: Int) -> Forecast {
  if tab.is_disabled("Pack into box {box}") {
    return Forecast { senders: [], topics: [], feelings: [] }
  }

  Forecast {
    senders: chosen(tab),
    topics: tab.texts(css("#box-{box} .topic")),
    feelings: tab.texts(css("#box-{box} .forecast small")),
  }
}

fn name_in(line: Str) -> Text { line.cut(' ').0 }

pub fn expect_forecast_to_come_true(tab: BrowserTab, box: Int, gesture: fn()) {
  (said, before) = (forecast_of(tab, box), senders_in(tab, box))
  packed_before = tab.count(css(".cell"))
  gesture()

  changed = senders_in(tab, box).filter(line => not before.has(line))
  var feelings = List<Text>()
  for (verb, feeling) in [("Offends", "is offended"), ("Inspires", "is inspired")] {
    names = changed.filter(line => line.ends_with(feeling)).map(name_in)
    if not names.is_empty() { feelings.push("{verb} {listed(names)}.") }
  }

  expect changed.map(name_in).filter(name => not before.map(name_in).has(name)) == said.senders
  expect said.topics.all(topic => tab.texts(css("#box-{box} .label b")).has(capitalized(topic)))
  expect feelings == said.feelings
  expect tab.count(css(".cell")) == packed_before + said.senders.size
}
