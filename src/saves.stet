// A saved game is the whole state of a match, followed by its checksum.
import bytes
import crc
import ./matches { Match }

const checksum_size = 4

pub fn encode(the_match: Match) -> List<u8> {
  var saved = bytes.encode(the_match)
  saved.put_le32(crc.crc32(0, saved))
  saved
}

// This also refuses a state that breaks a type's claims, such as one with a card in two places.
pub fn decode(saved: [u8]) -> Match? {
  end = try Size.of(saved.size - checksum_size)
  if saved.le32(end) != crc.crc32(0, saved[..end]) { return none }
  bytes.try_decode<Match>(saved[..end])
}

// Nothing is lost by saving: not a card, nor a score, nor anything that the computer remembers.
pub proof fn reads_back(the_match: Match) {
  claim if encode(the_match) returns saved and decode(saved) returns resumed {
    resumed == the_match
  }
}

// Nor is a good save ever taken for another game when one of its bytes is changed.
pub proof fn changed_byte_is_refused(saved: [u8], at: Size, byte: u8) {
  require at < saved.size and byte != saved[at]
  claim if decode(saved) returns some(_) and decode(saved.with_item_at(at, byte)) returns found {
    found is none
  }

  end = saved.size - checksum_size
  if at < end { crc.crc32_shows_change(0, saved[..end], at, byte) }
}
