// A chapter's *shape* is the pages that it takes, and how far into it each cited passage is. A
// shift doesn't change those, and nor does how much of a reservation is filled. Two layouts of a
// book are the same if all their shapes are.
part proofs/shapes

import sha256
import ./layout { Layout }

// A chapter that hasn't been set has an empty shape.
pub spec fn shape_at(layout: Layout, chapter: Int) -> [Int] {
  some(some(setting)) = layout.settings.get(chapter) else return []
  length = layout.outlines.get(chapter)?.reserved_pages else setting.length
  [Int(length)] + setting.pages.map(page => page - setting.basis.start)
}

pub spec fn have_same_shapes(a: Layout, b: Layout) -> Bool {
  a.settings.size == b.settings.size
    and every chapter in 0..a.settings.size { shape_at(a, chapter) == shape_at(b, chapter) }
}

pub fn shape(layout: Layout, chapter: Size) -> List<Int> {
  claim result == shape_at(layout, chapter)

  setting = layout.settings[chapter] else return []
  var numbers: List<Int> = [layout.lengths[chapter]]
  for page in setting.pages { numbers.push(page - setting.basis.start) }
  numbers
}

// ## Fingerprints

pub fn fingerprint(layout: Layout) -> [u8; 32] {
  claim fingerprint_of(layout) == result

  var bytes = List<u8>()
  for chapter in 0..layout.chapter_count() {
    invariant encoded(layout, chapter) == bytes

    numbers = shape(layout, chapter)
    spec before = bytes
    for at, number in numbers {
      invariant words(numbers, at) is some(done) and bytes == before + done

      bytes.put_be32(u32(number))
    }

    bytes.put_be32(u32(numbers.size))
  }

  sha256.sha256(bytes)
}

pub spec fn fingerprint_of(layout: Layout) -> [u8; 32]? {
  opaque
  digest(try encoded(layout, layout.settings.size))
}

// Whether these layouts are hashed as different bytes that have the same SHA-256. Nobody has ever
// found such bytes, but no proof can rule them out.
pub spec fn break_sha256(a: Layout, b: Layout) -> Bool {
  opaque
  encoded(a, a.settings.size) is some(first)
    and encoded(b, b.settings.size) is some(second)
    and first != second
    and digest(first) is some(hash)
    and digest(second) == hash
}

// Comparing fingerprints is as good as comparing every length and every passage's place.
pub proof fn fingerprints_tell_layouts_apart(a: Layout, b: Layout) {
  require a.settings.size == b.settings.size
  claim if have_same_shapes(a, b) { fingerprint_of(a) == fingerprint_of(b) }
  claim if fingerprint_of(a) is some(hash) and fingerprint_of(b) == hash {
    have_same_shapes(a, b) or break_sha256(a, b)
  }

  same_shapes_same_bytes(a, b, a.settings.size)
  same_bytes_same_shapes(a, b, a.settings.size)
}

spec fn digest(bytes: [u8]) -> [u8; 32]? {
  if bytes.size <= 1 << 48 and sha256.sha256(bytes) returns _ { sha256.sha256(bytes) } else { none }
}

// The shapes of the first `count` chapters, each followed by its size.
spec fn encoded(layout: Layout, count: Int) -> [u8]? {
  if count <= 0 { return [] }
  numbers = shape_at(layout, count - 1)
  try encoded(layout, count - 1) + try words(numbers, numbers.size) + try word(numbers.size)
}

spec fn words(numbers: [Int], count: Int) -> [u8]? {
  claim if result is some(bytes) { bytes.size == 4 * max(count, 0) }

  if count <= 0 { return [] }
  try words(numbers, count - 1) + try word(try numbers.get(count - 1))
}

spec fn word(number: Int) -> [u8]? {
  claim if result is some(bytes) { bytes.size == 4 and big_endian(bytes) == number }

  if 0 <= number < 1 << 32 { big_endian_bytes(number, 4) } else { none }
}
