// The methods by which radios decide when to transmit. A rule can't reach the channel or the
// traffic. It's given the waiting radios only to play each one's own part, and must never count
// them to decide anything.
import ./channel { Radio, Senders }
import ./coins { Coins, Odds }

pub type Rule = fixed(Odds)

pub fn Rule.senders(edit self, waiting: [Radio], coins: Coins) -> Senders {
  match self {
    :fixed(one_in) => coins.senders(waiting, one_in)
  }
}

pub fn Rule.title(self) -> Text {
  match self {
    :fixed(one_in) => "Fixed 1 in {one_in}"
  }
}
