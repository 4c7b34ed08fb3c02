// Proves that counting words by a block's bits gives what counting them a byte at a time does.
part of words

proof fn starts_follow_gaps(text: [u8], at: Int, in_word: u64, carry: u64) {
  require at >= 0, carry == u64(is_in_word(text, at - 1))
  require every lane in 0..64 { has_bit(in_word, lane) == is_in_word(text, at + lane) }

  spec starts = in_word & ~((in_word <<% 1) | carry)
  claim every lane in 0..64 { has_bit(starts, lane) == starts_word(text, at + lane) }
  claim words_before(text, at + 64) == words_before(text, at) + starts.count_ones()

  ones_count_starts(text, at, starts, 0)
}

proof fn ones_count_starts(text: [u8], at: Int, starts: u64, from: Int) {
  require at >= 0, 0 <= from < 64
  require every lane in 0..64 { has_bit(starts, lane) == starts_word(text, at + lane) }
  decreases 64 - from
  claim words_before(text, at + 64) == words_before(text, at + from) + (starts >> from).count_ones()

  if from < 63 { ones_count_starts(text, at, starts, from + 1) }
}

// `starts` has a block's starts from a lane on. If any are left, its first bit is the next word's.
proof fn next_start(text: [u8], at: Int, from: Int, starts: u64) {
  require at >= 0, 0 <= from <= 64, words_before(text, at + from) < words_before(text, at + 64)
  require every lane in 0..64 {
    has_bit(starts, lane) == (lane >= from and starts_word(text, at + lane))
  }

  spec first = masks.first_set_bit(starts)
  claim from <= first < 64 and starts_word(text, at + first)
  claim words_before(text, at + first) == words_before(text, at + from)

  no_start_between(text, at + from, at + first)
}

proof fn no_start_between(text: [u8], from: Int, to: Int) {
  require 0 <= from <= to, every at in from..to { not starts_word(text, at) }
  claim words_before(text, to) == words_before(text, from)
}

// A text's first step is a whole word, or else one byte of a gap.
pub proof fn first_step_counts(text: [u8]) {
  require text.size > 0

  spec step = max(word_size(text), 1)
  claim can_cut(text, step) and words_before(text, step) == Int(word_size(text) > 0)
}

pub proof fn counts_add_up(text: [u8], cut: Int, more: Int) {
  require can_cut(text, cut), more >= 0
  claim words_before(text, cut + more) == words_before(text, cut) + words_before(text[cut..], more)
}
