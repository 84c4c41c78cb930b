// What page tests do to set up a game and play it. Errands, notes and seats count from 1 here, as
// they do on the page.
import test_tabs { BrowserTab, open_tab }

// A new game of family 1, in a window that shows the player's close family.
pub fn open_wide() -> BrowserTab {
  tab = open_tab("/")
  tab.resize(1400, 840)
  tab
}

// Walks take no time in this tab.
pub fn open_at_errand(family: Int, number: Int) -> BrowserTab {
  tab = open_tab("/?family={family}")
  tab.set_reduced_motion(true)
  skip_to_errand(tab, family, number)
  tab
}

pub fn skip_to_errand(tab: BrowserTab, family: Int, number: Int) {
  save_progress(tab, family, number, List.filled(number - 1, 3))
}

// The errand has been delivered if `earned` has its stars too.
pub fn save_progress(tab: BrowserTab, family: Int, errand: Int, earned: [Int]) {
  progress = "\{\"errand\":{errand - 1},\"earned\":[{earned.map(stars => "{stars}").join(",")}]}"
  tab.store(:local, "meals", "\{\"by_seed\":[[{family},{progress}]]}")
}

// The note that came with a dish is in hand, and by default the errand after that one is waiting.
pub fn open_with_note(family: Int, number: Int, errand: Int? = none) -> BrowserTab {
  tab = open_at_errand(family, errand else (number + 1))
  put_note_in_hand(tab, family, number)
  tab
}

pub fn put_note_in_hand(tab: BrowserTab, family: Int, number: Int) {
  tab.store(:local, "notes", "\{\"by_seed\":[[{family},\{\"in_hand\":{number - 1}}]]}")
}

pub fn pick_up_note(tab: BrowserTab, number: Int) {
  for label in ["Notes", "Pick up note {number}"] { tab.click(label) }
}

pub fn go_to_guest(tab: BrowserTab, name: Str) {
  tab.type("Find a guest", name)
  tab.press("enter")
}

pub fn go_to_seat(tab: BrowserTab, number: Int) { go_to_guest(tab, "{number}") }

// `thing` is "note", or the name of a dish.
pub fn offer(tab: BrowserTab, thing: Str, seat_number: Int) {
  go_to_seat(tab, seat_number)
  tab.click("Hand over the {thing}")
}

pub fn press_colors_box(tab: BrowserTab) {
  for label in ["How to play", "Leave out colors", "Back to the table"] { tab.click(label) }
}

pub type Input = finger | mouse | keys

// With the keys, the control has to be within `most_tabs` presses of Tab.
pub fn press_by(tab: BrowserTab, input: Input, label: Str, most_tabs: Int = 40) {
  match input {
    :finger => tab.tap(label)
    :mouse => tab.click(label)
    :keys => {
      for _ in 0..most_tabs {
        if tab.is_focused(label) { break }
        tab.press("tab")
      }

      tab.press("enter")
    }
  }
}
