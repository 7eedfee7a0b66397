import ./samples { cm, rule, sawlogs }
import ./units { centimetre, one }

const short = 430 * centimetre
const long = 490 * centimetre

test "a diameter range includes its start and not its end" {
  expect sawlogs().quote(short, cm(16) - 1) is none
  expect sawlogs().quote(short, cm(16)) == 60 * one
  expect sawlogs().quote(short, cm(50)) is none
  expect sawlogs().quote(cm(460), cm(20)) is none
}

test "overlapping prices give the lowest unless the list says otherwise" {
  expect sawlogs().quote(short, cm(25)) == 60 * one
  expect Terms { ..sawlogs(), overlap: :highest }.quote(short, cm(25)) == 70 * one
}

test "premiums and deductions apply to their own sizes" {
  expect sawlogs().quote(long, cm(30)) == 68 * one
  expect sawlogs().quote(short, cm(30)) == 60 * one
  expect sawlogs().quote(long, cm(45)) == 55 * one
  expect Terms { ..sawlogs(), adjustments: [rule(-60, 0, 99)] }.quote(long, cm(20)) is none
}

test "a price in another unit rounds down" {
  expect Terms { ..sawlogs(), unit: 9 * cubic_metre }.quote(short, cm(20)) == 66_666
}

test "a butt limit leaves less room at the top of a longer log" {
  terms = Terms { ..sawlogs(), butt: ButtLimit { max: cm(55), taper: 20_000 } }
  expect terms.top_limit(cm(400)) == cm(47) + 1
  expect terms.top_limit(cm(500)) == cm(45) + 1
}

test "the next change is the nearest end of any line" {
  tops = [0, 16, 25, 40, 50].map(top => top * centimetre)
  expect tops.map(top => sawlogs().next_change(top, cm(60)) / centimetre) == [16, 24, 30, 45, 60]
}
