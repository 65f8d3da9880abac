import random
import ./computer { Level }
import ./old_saves
import ./players { play_by_hints }

test "a match that's saved and read back after every line goes on as one that never was" {
  set_time_limit(120s)
  (seed, level, uses_undo) = (each(0..3), each(Level.all), each(false, true))
  var unbroken = Match(seed, level, 2), rng = random.new(seed), saved = encode(unbroken)
  while not unbroken.is_over() {
    var resumed = decode(saved) else panic("it reads back")
    expect resumed == unbroken

    view = unbroken.view()
    line = if view.phase == :over {
      "next"
    } else if uses_undo {
      players.hasty(view, edit rng)
    } else {
      players.clumsy(view, edit rng)
    }

    expect resumed.respond(line) == unbroken.respond(line)
    saved = encode(resumed)
  }

  expect decode(saved) == unbroken
}

fn second_deal() -> Match {
  var playing = Match(1, :fool, 3)
  _ = play_by_hints(edit playing)
  for line in ["next", "take", "lay a b"] { _ = playing.respond(line) }
  playing
}

test "a save that's cut short, added to or changed in any byte is refused" {
  saved = encode(second_deal())
  for at, byte in saved {
    expect decode(saved[..at]) is none
    var changed = copy saved
    for flipped in [u8(1), 0x80, 0xff] {
      changed[at] = byte ^ flipped
      expect decode(changed) is none
    }
  }

  expect decode(saved + [0]) is none and decode(saved + saved) is none
}

fn with_checksum(take state: List<u8>) -> List<u8> {
  state.put_le32(crc.crc32(0, state))
  state
}

test "other bytes are refused, even with a checksum" (other: List<u8>) {
  expect decode(other) is none and decode(with_checksum(other)) is none
}

test "a changed save with a good checksum is refused, or is a game that can go on" {
  set_time_limit(120s)
  state = bytes.encode(second_deal())
  var refused = 0
  for at, byte in state {
    var changed = copy state
    changed[at] = byte ^ 1
    var resumed = decode(with_checksum(changed)) else {
      refused += 1
      continue
    }

    for line in ["look", "score", "hint", "x a", "d", "next"] { _ = resumed.respond(line) }
  }

  expect refused > state.size * 9 / 10
}

test "a save from before lays could be taken back goes on as it did" {
  var unbroken = Match(9, :fool, 2)
  var resumed = decode(old_saves.before_undo()) else panic("it opens")
  for line in ["draw", "lay a g", "lay b c"] { _ = unbroken.respond(line) }
  expect resumed.opening() == unbroken.opening()
  expect resumed.respond("x a") == unbroken.respond("x a")
  expect resumed == unbroken
}
