// What a computer knows of the work that the others are doing. Each passes on what it's told, so a
// task isn't taken for lost just because the computer that runs it can't be heard directly.
import ./craft { Craft, SomeCycles }
import ./roster { Status }

// What a computer says of its own work in one cycle.
pub data Word {
  cycle: Int,
  status: Frozen<Status>,
  working: List<Size>,       // the tasks that it ran warmed up, or that are warm and between runs
  queued: Int? = none,       // its place in the queue to step in
  held_up: List<Size> = [],  // the tasks that are warm, but that it had no room for
}

data Heard { cycle: Int, word: Frozen<Word> }

pub type Hearsay {
  me: Size,
  silence: SomeCycles,
  latest: List<Heard?>,  // for each computer, however old, so that an echo isn't taken for news
}

pub fn Hearsay.new(craft: Craft, me: Size) -> Hearsay {
  Hearsay {
    me,
    silence: craft.timing.silence,
    latest: List.filled_by(craft.computers.size, _ => none),
  }
}

pub fn Hearsay.learn(edit self, cycle: Int, words: [Frozen<Word>]) {
  for word in words {
    sender = word.status.sender
    if sender == @me or (@latest[sender] is some(known) and known.word.cycle >= word.cycle) {
      continue
    }

    @latest[sender] = Heard { cycle, word }
  }
}

// What there is to pass on.
pub fn Hearsay.news(self, cycle: Int) -> List<Frozen<Word>> { @heard_after(cycle - 1) }

// The latest word of each other computer that there has been news of lately.
pub fn Hearsay.current(self, cycle: Int) -> List<Frozen<Word>> { @heard_after(cycle - @silence) }

pub fn Hearsay.status_of(self, computer: Size) -> Frozen<Status>? { @latest[computer]?.word.status }

fn Hearsay.heard_after(self, cycle: Int) -> List<Frozen<Word>> {
  @latest.filter_map(latest => if latest is some(heard) and heard.cycle > cycle {
    some(heard.word)
  } else {
    none
  })
}
