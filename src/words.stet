// Finds the words in a grid's text. Nearly all of a run's time is spent passing over the cells that
// no line touches, so those are counted 64 bytes at a time, and never parsed.
import masks

const block_size = 64

// Where a search stopped, and how many words it passed on the way.
pub data Stop { at: Size, passed: Size }

fn is_gap(byte: u8) -> Bool { byte <= ' ' }

// Passes over `count` words, and stops at the start of the next, or else at the end of the text.
pub simd fn skip(text: [u8], count: Size) -> Stop {
  var at: Size = 0, passed: Size = 0, carry = u64(0)
  while at < text.size {
    in_word = if at + block_size <= text.size {
      masks.bitmask_x64(lane => not is_gap(text[at + lane]))
    } else {
      masks.bitmask_x64(lane => at + lane < text.size and not is_gap(text[at + lane]))
    }

    var starts = in_word & ~((in_word <<% 1) | carry)
    found = starts.count_ones()
    if found > count - passed {
      for _ in passed..count { starts = masks.clear_first_set_bit(starts) }
      return Stop { at: at + masks.first_set_bit(starts), passed: count }
    }

    passed += found
    carry = in_word >> 63
    at += block_size
  }

  Stop { at: text.size, passed }
}

// Returns the word that the text begins with, which is empty if it begins with a gap.
pub fn first(text: [u8]) -> [u8] { text[..text.find_where(is_gap) else text.size] }

// Returns the text without its last word, if that might go on in text that hasn't been read yet.
pub fn finished(text: [u8]) -> [u8] { text[..(text.find_last_where(is_gap) else -1) + 1] }
