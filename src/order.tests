import ./units { centimetre, one }

const short = 430 * centimetre
const long = 490 * centimetre

fn rule(amount: Int, from: Int, under: Int, lengths: List<Distance> = [short, long]) -> Rule {
  Rule { lengths, from: from * centimetre, under: under * centimetre, amount: amount * one }
}

fn sawlogs() -> Terms {
  Terms {
    lengths: [short, long],
    min_trim: 10 * centimetre,
    prices: [rule(60, 16, 50), rule(70, 24, 50)],
    adjustments: [rule(8, 30, 40, [long]), rule(-5, 45, 99)],
  }
}

test "a diameter range includes its start and not its end" {
  expect sawlogs().quote(short, 16 * centimetre - 1) is none
  expect sawlogs().quote(short, 16 * centimetre) == 60 * one
  expect sawlogs().quote(short, 50 * centimetre) is none
  expect sawlogs().quote(460 * centimetre, 20 * centimetre) is none
}

test "overlapping prices give the lowest unless the list says otherwise" {
  expect sawlogs().quote(short, 25 * centimetre) == 60 * one
  expect Terms { ..sawlogs(), overlap: :highest }.quote(short, 25 * centimetre) == 70 * one
}

test "premiums and deductions apply to their own sizes" {
  expect sawlogs().quote(long, 30 * centimetre) == 68 * one
  expect sawlogs().quote(short, 30 * centimetre) == 60 * one
  expect sawlogs().quote(long, 45 * centimetre) == 55 * one
  expect Terms { ..sawlogs(), adjustments: [rule(-60, 0, 99)] }.quote(long, 20 * centimetre) is none
}

test "a price in another unit rounds down" {
  expect Terms { ..sawlogs(), unit: 9 * cubic_metre }.quote(short, 20 * centimetre) == 66_666
}

test "a butt limit leaves less room at the top of a longer log" {
  terms = Terms { ..sawlogs(), butt: ButtLimit { max: 55 * centimetre, taper: 20_000 } }
  expect terms.top_limit(400 * centimetre) == 47 * centimetre + 1
  expect terms.top_limit(500 * centimetre) == 45 * centimetre + 1
}

test "the next change is the nearest end of any line" {
  tops = [0, 16, 25, 40, 50].map(top => top * centimetre)
  expect tops.map(top => sawlogs().next_change(top, 60 * centimetre) / centimetre)
    == [16, 24, 30, 45, 60]
}
