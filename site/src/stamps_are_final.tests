// No control changes an answer, or brings back a fallen request.
import test_tabs { BrowserTab, css, wait }
import ./support/opening { at_work, open_game, settings_with }
import ./support/playing { pack, stamp }
import ./support/screen { each_match }

with test_tabs

const controls =
  ":is(button, a, input, select, textarea, summary, [tabindex='0'], [role=button]):not(:disabled)"

type Step = click(selector: Text, name: Text) | press(keys: Text) | let_belt_run_out

// A reload would lose whatever the page remembers from before the stamp, so each try begins anew.
fn stamp_afresh(tab: BrowserTab) {
  tab.store(:local, "week", none, is_heard: false)
  tab.store(:local, "settings", settings_with(:frantic), is_heard: false)
  tab.reload()
  tab.click("Start the belt")
  pack(tab, "Otto", 1)
  stamp(tab, 1, "yes", "Safety")
}

// Box 1's stamp and its people, on its lid or else in the newsletter.
fn is_otto_approved(tab: BrowserTab) -> Bool {
  if tab.count(css(".newsletter")) == 0 {
    return tab.texts(css("#box-1 .imprint, #box-1 .feelings b")) == ["YES It’s safer", "Otto"]
  }

  lines = tab.texts(css(".gossip :is(h4, .imprint, .quote small)"))
  lines.size > 3
    and lines[..3] == ["Box 1", "YES It’s safer", "Otto, boilerman: good reason"]
    and tab.texts(css(".gossip h4")).has(lines[3])
}

fn follow(tab: BrowserTab, step: Step) {
  match step {
    :click(selector, _) => tab.click(css(selector))
    :press(keys) => tab.press(keys)
    :let_belt_run_out => wait(40s)
  }

  // The page drops a quick second press in one place.
  wait(600ms)
}

// For the report of a failure.
fn told(route: [Step]) -> Text {
  route
    .map(step => match step {
      :click(_, name) => "a click on {name}"
      :press(keys) => "a press of {keys}"
      :let_belt_run_out => "the belt's end"
    })
    .join(", then ")
}

// All that can be used now, apart from the yes to starting over.
fn offered(tab: BrowserTab) -> List<Step> {
  is_asked_to_start_over = tab.is_visible("Go back to Monday?")
  each_match(tab, controls)
    .filter(selector => tab.is_enabled(css(selector)))
    .map(selector => Step.click(selector, tab.name_of(css(selector))))
    .filter(step => not (is_asked_to_start_over and step is :click(_, "Start over")))
}

// The handbook writes "Ctrl Z" or "←" for what a test calls "ctrl+z" or "left". The keys go down in
// order, which does for a sequence too.
fn listed_shortcuts(tab: BrowserTab) -> List<Step> {
  tab.click("Pause")
  each_match(tab, "kbd.shortcut")
    .map(shortcut => Step.press(tab.texts(css("{shortcut} kbd")).map(key_named).join("+")))
}

fn key_named(cap: Text) -> Text {
  match cap {
    "←" => "left"
    "→" => "right"
    "↑" => "up"
    "↓" => "down"
    "Esc" => "escape"
    else => cap.lower_ascii()
  }
}

// It finds the controls on the page and the shortcuts in the handbook, so it covers one that's
// added later, whatever it's called.
test "no control or listed shortcut changes an answer, before a reload or after" {
  set_time_limit(20m)
  tab = open_game()
  stamp_afresh(tab)
  shortcuts = listed_shortcuts(tab)
  expect shortcuts.has(:press("p")) and shortcuts.has(:press("left"))

  // Each route ends in a step that's new, such as a button in a dialog that the one before opened.
  var routes: List<List<Step>> = [[], [:let_belt_run_out]]
  for shortcut in shortcuts { routes.extend([[shortcut], [:press("p"), shortcut]]) }
  var found = Set<Step>(), searched = Set<List<Text>>()
  var next = 0
  while routes.get(next) is some(waiting) {
    route = copy waiting
    next += 1
    stamp_afresh(tab)
    for step in route { follow(tab, step) }

    // Tuesday's memo doesn't show Monday's boxes, but a reload goes back to them.
    if tab.texts(css("[aria-current=date]")) != ["Tue"] {
      if not is_otto_approved(tab) { panic("box 1 changed after {told(route)}") }

      // Finding the controls is slow, so a screen that has the same ones isn't searched again.
      labels = tab.texts(css(controls))
      for step in if searched.has(labels) { [] } else { offered(tab) } {
        if not found.has(step) { routes.push(route + [step]) }
        found.add(step)
      }

      searched.add(labels)
    }

    tab.reload()
    if not is_otto_approved(tab) { panic("box 1 changed after {told(route)} and a reload") }
  }

  // The search has to have got into the dialogs, the other boxes and the day's end.
  for name in ["Gentle", "Cancel", "NO It isn’t safe", "Read the newsletter", "On to Tuesday"] {
    expect found.any(step => step is :click(_, label) and label == name)
  }
}

// The handbook may leave one out.
test "no key changes an answer, with any modifier" {
  set_time_limit(120s)
  named = "space enter escape backspace delete up down left right home end pageup pagedown"
  keys = `abcdefghijklmnopqrstuvwxyz0123456789-=[]\;',./?<>`.chars.map(key => "{key}")
    + named.split(' ').list().map(key => "{key}")
    + List.filled_by(12, i => "f{i + 1}")
  modifier = each("", "shift+", "ctrl+", "meta+", "alt+", "ctrl+shift+")
  is_paused = each(false, true)

  tab = open_game()
  stamp_afresh(tab)
  for key in keys {
    if tab.is_visible("Back to work") != is_paused {
      tab.click(if is_paused { "Pause" } else { "Back to work" })
    }

    // The focus is on no button, or Enter would press that.
    tab.press_in(css(if is_paused { ".handbook" } else { "#box-1" }), modifier + key)
    if not is_otto_approved(tab) { panic("box 1 changed after a press of {modifier}{key}") }
  }

  tab.reload()
  expect is_otto_approved(tab)
}

fn has_refused_otto_and_dropped_one(tab: BrowserTab) -> Bool {
  tab.texts(css("#box-1 .imprint, #box-1 .feelings b")) == ["NO We can’t afford it", "Otto"]
    and tab.count(css(".fallen")) == 1
}

// The tests above try each control by itself, on a yes. This one uses several in a row, on a no,
// and watches a fallen request too.
test "a run of controls and keys takes back no stamp, and brings back no fallen request" {
  tab = at_work()
  pack(tab, "Otto", 1)
  stamp(tab, 1, "no", "Money")
  wait(15s)
  always(
    () => has_refused_otto_and_dropped_one(tab),
    () => {
      for key in ["1", "left", "right", "right", "escape", "p", "escape", "2"] { tab.press(key) }
      for control in [
        "Put back the milk race",
        "Sound",
        "Pause",
        "Gentle",
        "Start the week over",
        "Cancel",
        "Back to work",
      ] {
        tab.click(control)
      }
    },
  )
}
