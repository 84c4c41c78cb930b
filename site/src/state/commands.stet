// Everything that can be done from the keyboard.
import widgets/shortcuts { Command }
import ../rules/chart
import ./dialogs { Dialog }
import ./hand
import ./landmarks { Landmark }
import ./party
import ./route
import ./talk
import ./viewport

pub type Action =
  | step(Int)
  | pan(F64)
  | zoom(F64)
  | tree
  | home
  | ask
  | hand_over
  | open(Dialog)
  | search

pub const all: List<Command<Action>> = [
  Command { id: :step(-1), label: "Greet the guest to the left", keys: "left" },
  Command { id: :step(1), label: "Greet the guest to the right", keys: "right" },
  Command { id: :pan(-0.8), label: "Hurry to the left", keys: "shift+left" },
  Command { id: :pan(0.8), label: "Hurry to the right", keys: "shift+right" },
  Command { id: :zoom(2.0), label: "Zoom in", keys: "plus" },
  Command { id: :zoom(0.5), label: "Zoom out", keys: "-" },
  Command { id: :tree, label: "Switch between table and tree", keys: "t" },
  Command { id: :home, label: "Go back to your seat", keys: "h" },
  Command { id: :ask, label: "Ask the way", keys: "a" },
  Command { id: :hand_over, label: "Hand over the dish or note", keys: "g" },
  Command { id: :open(:family), label: "List the guest's family", keys: "f" },
  Command { id: :open(:notes), label: "List your notes", keys: "n" },
  Command { id: :search, label: "Find a guest", keys: "/" },
  Command { id: :open(:help), label: "Open this help", keys: "?" },
]

var listener = shortcuts.Listener()

pub fn hear(event: KeyEvent) {
  if @listener.press(event, all) is some(command) { run(command) }
}

fn run(command: Action) {
  match command {
    :step(seats) => step(seats)
    :pan(screens) => viewport.pan(screens)
    :zoom(factor) => viewport.zoom(factor, viewport.frame.width / 2.0)
    :tree => route.switch_view()
    :home => viewport.go_home()
    :ask => hand.ask_the_way()
    :hand_over => hand.hand_over()
    :open(dialog) => dialogs.open(dialog)
    :search => Landmark.search.focus()
  }
}

// Steps on from the place last greeted if it's in view, and otherwise from the middle of the stage.
fn step(seats: Int) {
  (first, end) = viewport.heading.seats_in_view(viewport.frame)
  chosen = talk.greeted.map(id => Int(party.reunion.seat(id)))
  start = if chosen is some(seat) and first <= seat < end {
    seat
  } else {
    viewport.heading.center.to_int_clamped()
  }

  guest = copy (party.reunion.seating.guest_at.get(start + seats) else return)
  talk.greet(guest)
  viewport.slide_to(chart.position(party.reunion, guest))
}
