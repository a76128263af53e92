// The panel's buttons, and the keys that do the same.
import icons { Icon }
import widgets/shortcuts { Command, Listener }
import ../session
import ../sound

type Control = drop | watch | listen | play | close

var listener = Listener()

pub fn press_key(event: KeyEvent) {
  var commands: List<Command<Control>> = [
    Command { id: Control.drop, label: "Drop the cup", keys: "d" },
    Command { id: Control.watch, label: "Watch", keys: "w" },
    Command { id: Control.listen, label: "Sound", keys: "s" },
  ]

  if session.is_replaying {
    commands.push(Command { id: Control.play, label: "Play or pause the replay", keys: "p" })
    commands.push(Command { id: Control.close, label: "Close the replay", keys: "escape" })
  }

  control = @listener.press(event, commands) else return
  if event.repeat { return }
  match control {
    :drop => session.drop_cup()
    :watch => session.toggle_tour()
    :listen => sound.toggle()
    :play => session.play_or_pause()
    :close => session.close_replay()
  }
}

pub view Buttons() {
  <div class="row actions">
    <button
      class="primary"
      data-tip="Try this drawing"
      data-tip-keys="D"
      on.click={session.drop_cup()}
    >
      <Icon name={icons.arrow_down_to_line}/>"Drop the cup"
    </button>
    <button
      data-tip="Start or stop the tour of the cups"
      data-tip-keys="W"
      on.click={session.toggle_tour()}
    >
      if session.is_touring {
        <Icon name={icons.hand}/>"Take over"
      } else {
        <Icon name={icons.play}/>"Watch"
      }
    </button>
    if session.next_undropped is not none {
      <button
        id="undropped"
        aria-label="Bring back an undropped drawing"
        data-tip="Bring back a drawing that you haven't dropped"
        on.click={session.bring_back_undropped()}
      >
        "Undropped"
      </button>
    }
    <button
      class="icon"
      aria-label="Sound"
      aria-pressed={sound.is_on}
      data-tip="Sound"
      data-tip-keys="S"
      on.click={sound.toggle()}
    >
      <Icon name={if sound.is_on { icons.volume_2 } else { icons.volume_x }}/>
    </button>
  </div>
}
