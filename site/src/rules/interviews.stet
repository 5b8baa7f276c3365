// The people of Marrow Quay and what they said. The town and everyone in it are invented.

// A line becomes one passage. It's kept to ASCII, since each byte takes the same length of tape.
pub data Interview { speaker: Text, trade: Text, pitch_hz: F64, lines: List<Text> }

pub const edith = Interview {
  speaker: "Edith Marsh",
  trade: "net mender",
  pitch_hz: 205.0,
  lines: [
    "I went up to the net loft at fourteen, and I came down at seventy.",
    "Every family had its own knot. You could tell who had mended a net in the dark.",
    "When the Petrel was lost, one net washed in. It had my knot in it.",
  ],
}

pub const tom = Interview {
  speaker: "Tom Okafor",
  trade: "ferryman",
  pitch_hz: 108.0,
  lines: [
    "It was a penny for a person, twopence for a pig, and the midwife went free.",
    "Three babies were born on my boat. Two of them are called Tom.",
    "The day the bridge opened I rowed across empty, just to be sure of the way.",
  ],
}

pub const agnes = Interview {
  speaker: "Agnes Rowe",
  trade: "telephone operator",
  pitch_hz: 190.0,
  lines: [
    "The sea came over the wall at ten past two in the morning.",
    "I rang every house on the quay, lowest street first.",
    "Is that thing running out? Slow it down, then. I haven't got to the piano.",
    "They found it in a turnip field, upright and nearly in tune. Nobody drowned. Not one.",
  ],
}

pub const salim = Interview {
  speaker: "Salim Haddad",
  trade: "fish auctioneer",
  pitch_hz: 125.0,
  lines: [
    "A nod was a bid, and so was a sneeze. Nobody came to market with a cold.",
    "I once sold forty boxes of herring to a man waving at his wife.",
  ],
}

pub const nell = Interview {
  speaker: "Nell Trewin",
  trade: "baker",
  pitch_hz: 225.0,
  lines: [
    "On Sundays the whole street brought its dinners to cook in our oven.",
    "If a dish looked thin, my mother slipped in a chop. She never said whose.",
  ],
}

pub const piet = Interview {
  speaker: "Piet Visser",
  trade: "cooper",
  pitch_hz: 98.0,
  lines: [
    "You don't look for a leak in a barrel. You knock, and you listen.",
    "I made nine thousand, and the only one I kept has geraniums in it.",
  ],
}

pub const rosa = Interview {
  speaker: "Rosa Bianchi",
  trade: "ice cream seller",
  pitch_hz: 215.0,
  lines: [
    "Papa got his ice from the trawlers, so we washed it twice.",
    "He had ten words of English, and six of them were flavors.",
  ],
}

pub const walter = Interview {
  speaker: "Walter Penn",
  trade: "lighthouse keeper",
  pitch_hz: 102.0,
  lines: [
    "The foghorn blew every thirty seconds, so we learned to talk in the gaps.",
    "My wife and I still leave the pause. People take it for wisdom.",
    "The night they switched it off, the whole town woke up.",
  ],
}

pub const june = Interview {
  speaker: "June Adeyemi",
  trade: "teacher",
  pitch_hz: 198.0,
  lines: [
    "When the herring came in, I taught an empty room.",
    "So I took the blackboard to the quay, and we did sums with fish.",
  ],
}

pub const davy = Interview {
  speaker: "Davy Rowe",
  trade: "aged nine",
  pitch_hz: 290.0,
  lines: [
    "Testing, testing. This is Davy, and I am not allowed to touch the recorder.",
    "Hello, people of the future. Is the chip shop still there? Please look after it.",
  ],
}

pub const all: List<Interview> = [edith, tom, agnes, salim, nell, piet, rosa, walter, june, davy]

pub fn by_speaker(speaker: Str) -> Interview {
  all.first_where(interview => interview.speaker == speaker) else panic("nobody is called that")
}
