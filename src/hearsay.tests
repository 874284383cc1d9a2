import ./flights { fault, flight }
import ./samples { trio }
import ./scenario { Scenario }

fn word(sender: Size, cycle: Int) -> Frozen<Word> {
  status = Status {
    sender,
    devices: [],
    hears: [],
    group: [sender],
    is_listening: false,
    plan: none,
    standing: :unsure,
  }

  Frozen.of(Word { cycle, status: Frozen.of(status), working: [] })
}

test "a word is passed on once, and counts for `silence` cycles however often it's echoed" {
  var hearsay = Hearsay(trio(), 0)
  counts = List.filled_by(5, at => {
    hearsay.learn(10 + at, [word(1, 9), word(1, 8)])
    (hearsay.news(10 + at).size, hearsay.current(10 + at).size)
  })

  expect counts == [(1, 1), (0, 1), (0, 1), (0, 0), (0, 0)]
}

test "a computer ignores its own word" {
  var hearsay = Hearsay(trio(), 0)
  hearsay.learn(10, [word(0, 8)])
  expect hearsay.current(10) == []
}

test "word of a computer that isn't heard arrives through another, a cycle later" {
  last = flight(trio(), Scenario { cycles: 20, faults: [fault(:miss(0, 2), 5)] })[19]
  words = last.outcomes[2]?.frame.words else []
  expect words.map(each => (each.status.sender, each.cycle)) == [(0, 17), (1, 18), (2, 19)]
}
