// The messages that are in flight. Each travels between the coordinator and one server.
import sorted { SortedMap }
import ./event { MessageId }
import ./refusal { Refusal }
import ./ticket { Number, Ticket }

// A request goes to the server, and `done` comes from it.
pub type Body = request(Ticket) | done(Number)

pub data Message { id: Int, server: Text, body: Body }

pub type Network { in_flight: SortedMap<Int, Message>, pub readonly next_id: Int = 1 }
  claim @in_flight.is_valid()

  // No id is used twice: each message has its own, below `next_id`, which never falls.
  claim every id: Int {
    if @in_flight.value_of(id) is some(message) { message.id == id and id < @next_id }
  }

  claim every method { @next_id >= old @next_id }

// The message that's in flight under this id, if there is one.
pub spec fn Network.message(self, id: Int) -> Message? { @in_flight.value_of(id) }

pub fn Network.new() -> Network {
  claim result.next_id == 1 and every id: Int { result.message(id) is none }

  Network { in_flight: SortedMap.new() }
}

pub fn Network.send(edit self, server: Str, body: Body) -> Message {
  claim result == Message { id: old @next_id, server, body } and @next_id == old @next_id + 1
  claim every id: Int {
    @message(id) == if id == result.id { result } else { (old self).message(id) }
  }

  message = Message { id: @next_id, server, body }
  _ = @in_flight.put(message.id, message)
  @next_id += 1
  message
}

pub fn Network.find(self, id: MessageId) -> Message {
  claim if id is some(number) and @message(number) is some(message) {
    succeeds and result == message
  } else {
    fails Refusal.unknown
  }

  number = id else fail Refusal.unknown
  @in_flight.get(number) else fail Refusal.unknown
}

pub fn Network.remove(edit self, message: Message) {
  claim @next_id == old @next_id
  claim every id: Int {
    @message(id) == if id == message.id { none } else { (old self).message(id) }
  }

  _ = @in_flight.remove(message.id)
}

// How many messages are in flight.
pub fn Network.size(self) -> Int { @in_flight.size }

// Returns the messages in flight, in ascending order of id.
pub fn Network.messages(self) -> List<Message> {
  claim every message in result { @message(message.id) == message }
  claim every id: Int {
    if @message(id) is some(message) { result.has(message) }
  }

  claim every i in 1..result.size { result[i - 1].id < result[i].id }

  @in_flight.values()
}
