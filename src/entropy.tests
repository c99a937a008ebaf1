import random

type Context = Int where 0 <= it < 3
data Item { context: Context, number: Number }

fn new_lengths() -> Counts { Counts(3, number_lengths) }

fn put_all(edit sink: any Sink, edit lengths: Counts, items: [Item]) {
  for item in items {
    put_number(edit sink, edit lengths, item.context, item.number)
  }
}

fn encoded(items: [Item]) -> List<u8> {
  var encoder = Encoder(), lengths = new_lengths()
  put_all(edit encoder, edit lengths, items)
  encoder.finish()
}

fn price(items: [Item]) -> F64 {
  var meter = Meter(), lengths = new_lengths()
  put_all(edit meter, edit lengths, items)
  meter.bits()
}

fn decoded(bytes: [u8], like: [Item]) -> List<Item> {
  var decoder = Decoder(bytes), lengths = new_lengths(), items = List<Item>()
  for item in like {
    items.push(Item { ..item, number: decoder.number(edit lengths, item.context) })
  }

  items
}

test "numbers read back as they were written" (items: List<Item>) {
  expect decoded(encoded(items), items) == items
}

test "a long series reads back, and takes the bytes that the meter said" {
  var rng = random.new(each(1, 2))
  items = List.filled_by(20_000, i => Item {
    context: i % 3,
    number: rng.between(-3, 3) << rng.below(i % 3 * 20 + 1),
  })

  bytes = encoded(items)
  expect decoded(bytes, items) == items
  expect -0.01 < 8.0 * F64(bytes.size) - price(items) < 8.01
}

test "a refund leaves the price of the other items" (
  before: [Item],
  middle: [Item],
  after: [Item],
) {
  var meter = Meter(), lengths = new_lengths()
  put_all(edit meter, edit lengths, before + middle + after)
  meter.is_refunding = true
  put_all(edit meter, edit lengths, middle)
  expect meter.bits().is_near(price(before + after), 1e-6)
}

fn skip_bytes(edit decoder: Decoder, count: Int) {
  for _ in 0..count { _ = decoder.bits(8) }
}

test "the decoder stops at the end of its input" (bytes: List<u8>) {
  var decoder = Decoder(bytes)
  expect skip_bytes(edit decoder, bytes.size + 2) fails Damaged {}
}

test "a code in the sliver that rounding leaves to no symbol is refused" {
  var decoder = Decoder([255; 7]), counts = Counts(1, 3)
  expect decoder.symbol(edit counts, 0) fails Damaged {}
}

test "a context whose count can't go any higher is refused" {
  most = u32.max_value()
  var decoder = Decoder([0; 20])
  var counts = Counts { contexts: 1, alphabet: 2, seen: [most - 1, 0], totals: [most - 1] }
  expect decoder.symbol(edit counts, 0) == 0
  expect decoder.symbol(edit counts, 0) fails Damaged {}
}

test "the low bits of any value read back, at each width" (first: Int, second: Int, width: Width) {
  var encoder = Encoder()
  for value in [first, second] { encoder.put_bits(value, width) }

  bytes = encoder.finish()
  var decoder = Decoder(bytes)
  for value in [first, second] { expect decoder.bits(width) == value.floor_mod(1 << width) }
}

test "a carry runs through the 255s that were written" {
  var bytes: List<u8> = [7, 254, 255, 255]
  expect write_top_byte(edit bytes, full_range + 3 * min_range + 5) == 5
  expect bytes == [7, 255, 0, 0, 3]
}
