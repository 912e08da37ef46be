import test_tabs { BrowserTab, css, open_tab, wait }
import ./fortnights { winning_days }
import ./page_steps { open_after, order, pick_up }

port Ear {
  // No note is sounding, or waiting to start.
  is_quiet() -> Bool
}

data Listener { note_ends: List<Moment> = [] }

Listener is Speaker {
  fn play(edit self, _frequency: F64, delay: Duration, _loudness: F64) {
    @note_ends.push(Clock.now() + delay + 1.2s)
  }

  fn hush(edit self) { @note_ends.clear() }
}

Listener is Ear {
  fn is_quiet(self) -> Bool {
    now = Clock.now()
    @note_ends.all(end => end <= now)
  }
}

with test_tabs, Speaker, Ear = Listener {}

data Note { frequency: F64, delay: Duration }

// The notes that some steps start.
fn heard_during(steps: fn()) -> List<Note> {
  earlier = Speaker.play.calls.size
  steps()
  Speaker.play.calls[earlier..].map(call => Note {
    frequency: call.args.frequency,
    delay: call.args.delay,
  })
}

// How the pitch moves from each note to the next, which has to come later.
fn contour(notes: [Note]) -> List<Str> {
  List.filled_by(notes.size - 1, i => {
    (note, next) = (notes[i], notes[i + 1])
    expect next.delay > note.delay and next.frequency != note.frequency
    if next.frequency > note.frequency { "up" } else { "down" }
  })
}

// Waits until something comes to pass, and returns the notes of that last step.
fn wait_for_verdict(tab: BrowserTab) -> List<Note> {
  loop {
    notes = heard_during(() => tab.click("Wait a step"))
    if tab.count(css("dialog")) > 0 { return notes }
  }
}

// Wins Monday, begins it again, and loses it. Returns the notes of the discharge and of the doom.
fn win_and_lose_monday(tab: BrowserTab) -> (List<Note>, List<Note>) {
  order(tab, "toast", "Have it toasted, in the Kitchen")
  order(tab, "toast", "Send to the Dining Room")
  order(tab, "lord", "Send to the Dining Room")
  discharge = wait_for_verdict(tab)
  expect tab.texts(css("dialog h2")) == ["The prophecy is discharged"]
  tab.press("escape")
  tab.click("Replay Monday")
  tab.click("Tear out the pages")

  doom = wait_for_verdict(tab)
  expect tab.texts(css("dialog h2")) == ["Fate has its way"]
  tab.click(css("dialog button", text: "Begin Monday again"))
  (discharge, doom)
}

test "a discharge rises and a doom falls, and once the game is muted no note starts" {
  tab = open_tab("/")
  (discharge, doom) = win_and_lose_monday(tab)
  expect contour(discharge) == ["up", "up", "up"]
  expect contour(doom) == ["down", "down", "down"]

  tab.click("Mute")
  expect heard_during(() => _ = win_and_lose_monday(tab)) == []
}

test "on every day of the first week, a doom's notes fall" {
  tab = open_after(each(0..7))
  expect contour(wait_for_verdict(tab)) == ["down", "down", "down"]
  expect tab.texts(css("dialog h2")) == ["Fate has its way"]
}

test "a discharge that answers an errand rises, after the bell" {
  tab = open_after(5, moves: winning_days[5][..4])
  notes = heard_during(() => order(tab, "egg", "Send to the Dining Room"))
  expect contour(notes[2..]) == ["up", "up", "up"] and notes[1].delay < notes[2].delay
}

test "the button still says Unmute after a reload" {
  tab = open_tab("/")
  tab.click("Mute")
  tab.reload()
  tab.click("Unmute")
  expect tab.is_visible("Mute")
}

test "the game stays silent after a reload, and sounds again once it's unmuted" {
  tab = open_tab("/")
  tab.click("Mute")
  tab.reload()
  expect heard_during(() => tab.click("Wait a step")) == []
  tab.click("Unmute")
  expect heard_during(() => tab.click("Wait a step")).size == 1
}

test "muting just after an errand silences fate's answer to it" {
  tab = open_tab("/")
  pick_up(tab, "goose")
  tab.click("Send to the Hall")
  expect not Ear.is_quiet()
  tab.click("Mute")
  expect Ear.is_quiet()
}

test "whatever is sounding, there's silence from the moment that any tab mutes the game" {
  (button, pause) = (each("Send to the Hall", "Wait a step", "Let fate run"), each(0s, 500ms, 1s))
  (tab, other_tab) = (open_tab("/"), open_tab("/"))
  pick_up(tab, "goose")
  tab.click(button)
  wait(pause)
  expect not Ear.is_quiet()

  each(tab, other_tab).click("Mute")
  for _ in 0..10 {
    expect Ear.is_quiet()
    wait(500ms)
  }
}
