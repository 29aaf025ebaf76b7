const roomy = Bounds { length: 1h, phrase_count: 9 }

fn card(level: Level, due: Duration, owed: Owed = 0) -> Card {
  Card { level, last_end: due - level.gap, gap: level.gap, owed }
}

// The cards of the deck's first phrases.
fn in_order(cards: [Card]) -> Cards {
  Map.of_pairs(List.filled_by(cards.size, at => (at, cards[at])))
}

test "a new phrase is introduced while nothing is due" {
  expect next_prompt(in_order([card(:first, 23s)]), 8s, roomy)
    == Prompt { phrase: 1, kind: :introduction, start: 8s }
}

test "a repeat that's due goes before a new phrase" {
  expect next_prompt(in_order([card(:last, 60s)]), 60s, roomy)
    == Prompt { phrase: 0, kind: :repeat(:last), start: 60s }
}

test "of the repeats that are due, the lowest level goes first, and then the one due longest" {
  cards = in_order([card(:third, 10s), card(:first, 50s), card(:first, 40s)])
  expect next_prompt(cards, 60s, roomy) == Prompt { phrase: 2, kind: :repeat(:first), start: 60s }
}

test "with no phrase left to introduce, the player rests until one is due" {
  expect next_prompt(in_order([card(:first, 90s), card(:third, 80s)]), 60s, Bounds {
    ..roomy,
    phrase_count: 2,
  }) == Prompt { phrase: 1, kind: :repeat(:third), start: 80s }
}

test "a prompt may end with the session, but not after it" {
  cards = in_order([card(:first, 0s), card(:last, 0s)])
  bounds = Bounds { length: 10m, phrase_count: 2 }
  expect next_prompt(cards, 10m - 12s, bounds)?.phrase == 0
  expect next_prompt(cards, 10m - 11s, bounds)?.phrase == 1
  expect next_prompt(cards, 10m - 6s, bounds) is none
}

test "the gap is counted from the end of the prompt" {
  prompt = Prompt { phrase: 1, kind: :repeat(:third), start: 100s }
  cards = in_order([card(:last, 5m), card(:third, 90s)])
  expect after(cards, prompt, :said) == in_order([card(:last, 5m), card(:fourth, 110s + 2m)])
  expect after(cards, prompt, :missed) == in_order([card(:last, 5m), card(:first, 110s + 15s)])
}

test "a phrase is introduced only if its first repeats fit" {
  // The introduction takes 8s, the gaps 15s and 30s, and each repeat up to 12s.
  expect next_prompt(in_order([]), 1h - 77s, roomy)?.kind == :introduction
  expect next_prompt(in_order([]), 1h - 76s, roomy) is none
}

test "a new phrase also leaves room for what the others are owed" {
  cards = in_order([card(:second, 1h - 60s, owed: 1)])
  expect next_prompt(cards, 1h - 89s, roomy)?.kind == :introduction
  expect next_prompt(cards, 1h - 88s, roomy)?.kind == :repeat(:second)
}

test "the last of the time goes to an owed repeat, and not to a missed phrase" {
  cards = in_order([card(:first, 0s), card(:second, 0s, owed: 1)])
  expect next_prompt(cards, 1h - 24s, roomy)?.phrase == 0
  expect next_prompt(cards, 1h - 23s, roomy)?.phrase == 1
}

test "a phrase that was kept waiting, and was still said, doesn't get a shorter gap next" {
  prompt = Prompt { phrase: 0, kind: :repeat(:third), start: 200s }
  cards = in_order([Card { level: :third, last_end: 62s, gap: 1m, owed: 0 }])
  expect after(cards, prompt, :said)[0].gap == 138s
  expect after(cards, prompt, :missed)[0].gap == 15s
}
