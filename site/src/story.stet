// The tale, told a few lines to a race.
import ./rules/races { RaceNumber, last_race }

pub data Chapter { lines: Text, boast: Text }

const chapters: List<Chapter> = [
  Chapter {
    lines: "One Sunday morning, a hedgehog told the hare that he could outrun him. He couldn’t. But he had a wife who looked exactly like him.",
    boast: "Race me? On those legs?",
  },
  Chapter {
    lines: "A hedgehog can bear anything but remarks about his legs. The hare made several more.",
    boast: "Impossible! They’re crooked!",
  },
  Chapter {
    lines: "So they made it a proper wager, for a gold piece and a bottle of brandy.",
    boast: "Easy money.",
  },
  Chapter {
    lines: "Each had a furrow of his own. The hedgehog took three steps along his, and sat down.",
    boast: "I tripped on a turnip.",
  },
  Chapter {
    lines: "At the far end his wife looked up from her knitting. “I’m already here,” she said.",
    boast: "How is he always there?",
  },
  Chapter {
    lines: "It never crossed the hare’s mind to count the hedgehogs.",
    boast: "Once more, I say!",
  },
  Chapter {
    lines: "Off he went like a gale, with his ears streaming out behind him.",
    boast: "Now I’ll really run.",
  },
  Chapter {
    lines: "Then he wondered why he never passed anyone halfway. Luckily, a cousin had come to tea.",
    boast: "I shall watch the middle, too.",
  },
  Chapter {
    lines: "Now there was a hedgehog at the start, a hedgehog in the middle and a hedgehog at the end.",
    boast: "I’m seeing him everywhere.",
  },
  Chapter {
    lines: "Between races the three of them dozed under a sloe bush, in one prickly heap.",
    boast: "I’m not… even… tired.",
  },
  Chapter {
    lines: "The cousin went to fetch glasses for the brandy. The other two had a very large lunch.",
    boast: "Double or nothing!",
  },
  Chapter {
    lines: "The sun was low over Buxtehude Heath, and the whole wager hung on one more race.",
    boast: "My ears are drooping.",
  },
]

pub fn chapter(number: RaceNumber) -> Chapter {
  chapters.get(number - 1) else Chapter {
    lines: "In the old tale, the hare set off {last_race} times before he dropped. So far he has run {number - 1}.",
    boast: "Again! Again!",
  }
}

expect chapters.size == races.races_in_tale
expect chapter(13).lines.ends_with("he has run 12.")
