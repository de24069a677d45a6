// Every roll in a match comes from its seed. Each use has a stream of its own, so that none of them
// can shift another's rolls or give them away.
import random { Rng }

pub type Stream = drafts | rivals | player | sky(round: Int)

// Rounds count from 1. Changing a number here would change what every seed plays.
table number(stream: Stream) -> Int {
  :drafts     => -2
  :rivals     => -1
  :player     => 0
  :sky(round) => round
}

pub fn dice(seed: Int, stream: Stream) -> Rng { random.stream(seed, number(stream)) }

pub proof fn no_two_streams_share_a_number(one: Stream, other: Stream) {
  require if one is :sky(round) { round >= 1 }
  require if other is :sky(round) { round >= 1 }

  claim (number(one) == number(other)) == (one == other)
}
