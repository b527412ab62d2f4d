// The keyboard, and the page of instructions that lists its keys.
import widgets/dialog
import widgets/shortcuts { Command }
import ./rules/tablet { max_lines }
import ./work

type Key = escape | undo | redo | hand_in | explain

const commands: List<Command<Key>> = [
  Command { id: Key.escape, label: "Let go of the string", keys: "escape" },
  Command { id: Key.undo, label: "Undo", keys: "mod+z" },
  Command { id: Key.redo, label: "Redo", keys: "mod+shift+z" },
  Command { id: Key.hand_in, label: "Hand it in", keys: "shift+enter" },
  Command { id: Key.explain, label: "How to play", keys: "?" },
]

var listener = shortcuts.Listener()
var is_explaining = false

pub fn explain() { @is_explaining = true }

pub fn press(event: KeyEvent) {
  if @listener.press(event, commands) is some(key) { return run(key) }
  if event.ctrl or event.meta or event.alt or event.repeat or event.key.size != 1 { return }
  key = event.key.upper_ascii()
  if key[0] is 'A'..='Z' { work.type_letter(key) }
  if key[0] is '2'..='9' { work.type_digit(key) }
}

fn run(key: Key) {
  match key {
    :explain => explain()
    :escape if work.is_watching => work.stop_watching()
    _ if work.is_watching => return
    :escape => work.escape()
    :undo => work.undo()
    :redo => work.redo()
    :hand_in => work.hand_in()
  }
}

pub view Instructions() {
  if @is_explaining {
    <dialog.Dialog class="instructions" aria-label="How to play" on.close={@is_explaining = false}>
      <h2 tabindex="-1" autofocus>"You have clay, a string, and nothing to measure with."</h2>
      <ol>
        <li>
          <b>"Stretch the string between two marks."</b>
          " Drag it, tap them in turn, or type their names. It presses a line right across the "
          "tablet, which has room for {max_lines}."
        </li>
        <li>
          <b>"Every crossing is a new mark,"</b>
          " if it's inside the ruled frame. A field's banks stop at their corners, unless you "
          "press a line along one."
        </li>
        <li>
          <b>"Rub out a stray line,"</b>
          " and it no longer counts. Its marks go with it, and the rest are lettered again. It has "
          "to stay if a later line couldn't be pressed without it."
        </li>
        <li>
          <b>"Hand in a mark, a line or your fences."</b>
          " Choose a line by its button, or stretch the string along it again. If your answer is "
          "exact, it's baked and kept. If it's out by a hair, it gets the thumb."
        </li>
        <li><b>"Meet the target"</b> " number of lines, and the master adds his seal."</li>
      </ol>
      <shortcuts.Sheet commands={commands}/>
      <button class="primary" on.click={@is_explaining = false}>"Back to the clay"</button>
    </dialog.Dialog>
  }
}
