test "a third request is a repeated one, and a sixth stays open until the group changes" {
  var history = Requests()
  for count in 1..=6 {
    history.update([0, 1], [5], _ => true)
    history.update([0, 1], [5], _ => true)
    expect history.known == [Request { task: 5, count }]
    expect history.known[0].is_repeated() == (count >= 3)
    history.update([0, 1], [], _ => false)
    expect history.known[0].is_open == (count == 6)
  }

  history.update([0], [], _ => false)
  expect history.known == [Request { task: 5, is_open: false }]
}
