test "ids aren't reused, and messages stay in order of id" {
  var network = Network()
  sent = List.filled_by(4, _ => network.send("a", :done(1)))
  network.remove(sent[0])
  network.remove(sent[3])
  expect network.send("b", :done(2)).id == 5
  expect network.messages().map(message => message.id) == [2, 3, 5]
  expect network.find(2) == sent[1]
  expect network.find(each(1, 4, 6)) fails :unknown
  expect network.find(none) fails :unknown
}
