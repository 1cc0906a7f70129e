// Why a short id's key is its own.
part of batch

// A word that's filled out keeps its first bytes, and the rest are 0xff.
proof fn filler_covers(word: u64, size: Size) {
  claim every k in 0..8 {
    byte_of(word | filler_after(size), k) == if k < size { byte_of(word, k) } else { 0xff }
  }
}

proof fn word_is_its_bytes(a: u64, b: u64) {
  require every k in 0..8 { byte_of(a, k) == byte_of(b, k) }

  claim a == b by bits
}

// What follows an id in its window makes no difference to its key.
proof fn window_gives_key(window: [u8], size: Size) {
  require size <= longest_exact_id, window.size == longest_exact_id

  claim key_of(window[..size]).head == window.load_le64(0) | filler_after(size)
  claim key_of(window[..size]).tail == window.load_le64(8) | filler_after(max(size - 8, 0))

  full = filled_out(window[..size])
  loaded_word_has_bytes(full, 0)
  loaded_word_has_bytes(full, 8)
  loaded_word_has_bytes(window, 0)
  loaded_word_has_bytes(window, 8)
  filler_covers(window.load_le64(0), size)
  filler_covers(window.load_le64(8), max(size - 8, 0))
  word_is_its_bytes(full.load_le64(0), window.load_le64(0) | filler_after(size))
  word_is_its_bytes(full.load_le64(8), window.load_le64(8) | filler_after(max(size - 8, 0)))
}

// So a short id can be looked up by its key alone.
pub proof fn short_key_is_unique(id: [u8], other: [u8]) {
  require id.size <= longest_exact_id, other.size <= 1 << 48, can_be_id(id), can_be_id(other)
  require key_of(id) == key_of(other)

  claim id == other

  full = filled_out(id)
  if other.size <= longest_exact_id {
    loads_same(full, 0, filled_out(other), 0)
    loads_same(full, 8, filled_out(other), 8)
  }
}

proof fn text_can_be_id(text: [u8]) {
  require is_utf8(text)

  claim can_be_id(text)
}
