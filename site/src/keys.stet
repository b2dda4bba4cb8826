// The page's shortcuts: a key for each speed, and one for each paper.
import widgets/shortcuts
import ./desk { Paper }
import ./session { Speed }

pub type Command = open(Paper) | go(Speed)

var listener = shortcuts.Listener()

pub live commands = Speed.all.map(speed => shortcuts.Command {
  id: Command.go(speed),
  label: speed.label,
  keys: speed.keys,
})
  + Paper.all.map(paper => shortcuts.Command {
    id: Command.open(paper),
    label: paper.title,
    keys: paper.keys,
  })

pub fn press(event: KeyEvent) {
  command = @listener.press(event, @commands) else return
  match command {
    :open(paper) => desk.open(paper)
    :go(speed) => session.set_speed(speed)
  }
}
