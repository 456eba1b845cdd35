// The bytes that are hashed can be read back, from their end, so no two layouts share them.
part of shapes

proof fn same_shapes_same_bytes(a: Layout, b: Layout, count: Int) {
  require count <= a.settings.size
  claim if have_same_shapes(a, b) { encoded(a, count) == encoded(b, count) }

  if count > 0 { same_shapes_same_bytes(a, b, count - 1) }
}

proof fn same_bytes_same_shapes(a: Layout, b: Layout, count: Int) {
  claim if encoded(a, count) is some(bytes) and encoded(b, count) == bytes {
    every chapter in 0..count { shape_at(a, chapter) == shape_at(b, chapter) }
  }

  if count > 0 and encoded(a, count) is some(bytes) and encoded(b, count) == bytes {
    x = shape_at(a, count - 1)
    y = shape_at(b, count - 1)
    same_words_same_numbers(x, y, x.size)
    same_bytes_same_shapes(a, b, count - 1)
  }
}

proof fn same_words_same_numbers(x: [Int], y: [Int], count: Int) {
  require count <= x.size, count <= y.size
  require words(x, count) is some(bytes) and words(y, count) == bytes
  claim every at in 0..count { x[at] == y[at] }

  if count > 0 { same_words_same_numbers(x, y, count - 1) }
}
