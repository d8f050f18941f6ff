// The whole game can be played with the left hand. Each field has a digit, and the letter below it.
import widgets/shortcuts { Command }
import ./rules/calendar { FieldIndex, PacketIndex, field_count, packet_count }
import ./rules/game { Move }
import ./session

type Intent =
  | pick(PacketIndex)
  | put_down
  | choose(FieldIndex)
  | toggle_order
  | play(Move)
  | advance

const letters: List<Text> = ["q", "w", "e", "r", "t"]

var listener = shortcuts.Listener()

pub fn press(event: KeyEvent) {
  // A key that's held down would otherwise draw until the crop was ruined.
  if event.repeat { return }
  intent = @listener.press(event, commands(session.game.phase == :planning)) else return
  match intent {
    :pick(packet) => session.toggle_held(packet)
    :put_down => session.hold(none)
    :choose(field) => session.choose_field(field)
    :toggle_order => session.toggle_order()
    :play(move) => session.play(move)
    :advance => session.advance()
  }
}

fn commands(is_planning: Bool) -> List<Command<Intent>> {
  var all: List<Command<Intent>> = [Command { id: :advance, label: "Go on", keys: "s" }]
  if is_planning {
    all.push(Command { id: :put_down, label: "Put down", keys: "escape" })
    all.push(Command { id: :toggle_order, label: "Take or give back the order", keys: "a" })
    for i in 0..packet_count {
      all.push(Command { id: :pick(i), label: "Pick", keys: letters[i] })
    }

    for i in 0..field_count {
      all.push(Command { id: :choose(i), label: "Plant", keys: "{i + 1}" })
    }
  } else {
    for i in 0..field_count {
      all.push(Command { id: :play(:draw(i)), label: "Draw", keys: "{i + 1}" })
      all.push(Command { id: :play(:harvest(i)), label: "Harvest", keys: letters[i] })
    }
  }

  all
}
