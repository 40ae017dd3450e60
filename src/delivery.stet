// Sends a family's letters down one of its connections.
import server/listener
import server/saved_state
import ./mailbox { Letter }
import ./names { Name }
import ./wire
import ./world { database }

// `seen` is how many letters the family had ever had when the connection last looked.
pub data Delivery { family: Name, seen: Int }

// Begins a connection's delivery, with the letters that came since the family's last change.
pub fn send_missed(edit connection: listener.Connection, family: Name) -> Delivery {
  letters = database.state().mailbox(family)
  last_active = database.state().household(family, Clock.now()).last_active
  send(edit connection, letters.since(last_active))
  Delivery { family, seen: letters.received }
}

pub fn Delivery.send_new(edit self, edit connection: listener.Connection) {
  letters = database.state().mailbox(@family)
  send(edit connection, letters.after(@seen))
  @seen = letters.received
}

// Returns a watch that's due once there's a new letter to send.
pub fn Delivery.watch(self) -> saved_state.Watch {
  database.watch(world => world.mailbox(@family).received > @seen)
}

fn send(edit connection: listener.Connection, letters: [Letter]) {
  if not letters.is_empty() { wire.reply(edit connection, mailbox.show(letters)) }
}
