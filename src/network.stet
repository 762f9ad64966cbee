// The messages that are in flight. Each travels between the coordinator and one server.
import sorted { SortedMap }
import ./event { MessageId }
import ./refusal { Refusal }
import ./ticket { Number, Ticket }

// A request goes to the server, and `done` comes from it.
pub type Body = request(Ticket) | done(Number)

pub data Message { id: Int, server: Text, body: Body }

pub type Network { in_flight: SortedMap<Int, Message>, next_id: Int = 1 }

pub fn Network.new() -> Network { Network { in_flight: SortedMap.new() } }

pub fn Network.send(edit self, server: Str, body: Body) -> Message {
  message = Message { id: @next_id, server, body }
  _ = @in_flight.put(message.id, message)
  @next_id += 1
  message
}

pub fn Network.find(self, id: MessageId) -> Message {
  number = id else fail Refusal.unknown
  @in_flight.get(number) else fail Refusal.unknown
}

pub fn Network.remove(edit self, message: Message) { _ = @in_flight.remove(message.id) }

// Returns the messages in flight, in ascending order of id.
pub fn Network.messages(self) -> List<Message> { @in_flight.values() }
