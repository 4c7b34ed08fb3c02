// Finds the words in a grid's text. Nearly all of a run's time is spent passing over the cells that
// no line touches, so those are counted 64 bytes at a time, and never parsed.
import masks

part words_proofs

const block_size = 64

// Where a search stopped, and how many words it passed on the way.
pub data Stop { at: Size, passed: Size }

fn is_gap(byte: u8) -> Bool { byte <= ' ' }

// Passes over `count` words, and stops at the start of the next, or else at the end of the text.
pub simd fn skip(text: [u8], count: Size) -> Stop {
  claim result.at <= text.size and result.passed == words_before(text, result.at)
  claim result.passed <= count
  claim result.at == text.size or (starts_word(text, result.at) and result.passed == count)

  var at: Size = 0, passed: Size = 0, carry = u64(0)
  while at < text.size {
    invariant passed == words_before(text, at) and passed <= count

    // A word that runs over from the last block doesn't start again in this one.
    invariant carry == u64(is_in_word(text, at - 1))

    in_word = if at + block_size <= text.size {
      masks.bitmask_x64(lane => not is_gap(text[at + lane]))
    } else {
      masks.bitmask_x64(lane => at + lane < text.size and not is_gap(text[at + lane]))
    }

    var starts = in_word & ~((in_word <<% 1) | carry)
    spec all_starts = starts
    proof starts_follow_gaps(text, at, in_word, carry)
    found = starts.count_ones()
    if found > count - passed {
      spec var from = 0
      for cleared in passed..count {
        invariant 0 <= from <= 64 and words_before(text, at + from) == cleared
        invariant every lane in 0..64 {
          has_bit(starts, lane) == (lane >= from and has_bit(all_starts, lane))
        }

        proof next_start(text, at, from, starts)
        spec from = masks.first_set_bit(starts) + 1
        starts = masks.clear_first_set_bit(starts)
      }

      proof next_start(text, at, from, starts)
      return Stop { at: at + masks.first_set_bit(starts), passed: count }
    }

    passed += found
    carry = in_word >> 63
    at += block_size
  }

  Stop { at: text.size, passed }
}

// Returns the word that the text begins with, which is empty if it begins with a gap.
pub fn first(text: [u8]) -> [u8] {
  claim result == text[..word_size(text)]

  text[..text.find_where(is_gap) else text.size]
}

// Returns the text without its last word, if that might go on in text that hasn't been read yet.
pub fn finished(text: [u8]) -> [u8] {
  claim result.is_prefix_of(text) and not is_in_word(text, result.size - 1)
  claim every at in result.size..text.size { is_in_word(text, at) }

  text[..(text.find_last_where(is_gap) else -1) + 1]
}

pub spec fn is_in_word(text: [u8], at: Int) -> Bool { 0 <= at < text.size and text[at] > ' ' }

pub spec fn starts_word(text: [u8], at: Int) -> Bool {
  is_in_word(text, at) and not is_in_word(text, at - 1)
}

// How many words begin before a position.
pub spec fn words_before(text: [u8], at: Int) -> Int {
  decreases max(at, 0)
  claim 0 <= result <= max(at, 0)

  if at <= 0 { 0 } else { words_before(text, at - 1) + Int(starts_word(text, at - 1)) }
}

// The size of the word that a text begins with.
pub spec fn word_size(text: [u8]) -> Int {
  opaque

  claim 0 <= result <= text.size and not is_in_word(text, result)
  claim every at in 0..result { is_in_word(text, at) }

  text.find_where(byte => byte <= ' ') else text.size
}

pub spec fn can_cut(text: [u8], at: Int) -> Bool {
  0 <= at <= text.size and not (is_in_word(text, at - 1) and is_in_word(text, at))
}
