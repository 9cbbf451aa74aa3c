// Shows the latest message, until its time is up, it's closed or it's no longer true.
import widgets/toasts { ToastList }
import ./game
import ./message

const message_time = 5s

live words = message.latest?.message.words(game.world.company)

// A toast that has a button goes when its task is stopped, which is the only way to take one down.
// This button is blank, and the style sheet hides it.
task show_latest {
  restart on @words, message.latest

  said = message.latest else return
  left = message_time - (Clock.monotonic() - said.at)
  if @words is some(text) and left > 0s {
    kind: toasts.Kind = if said.message.is_good_news() { :success } else { :info }
    _ = await toasts.show_with_button(text, "", kind: kind, duration: left)
  }

  message.forget()
}

pub view Toast() {
  <ToastList class.counting={message.latest?.message is some(:refused(:too_dear(_)))}/>
}
