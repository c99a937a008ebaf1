// Why the decoder reads back what the encoder put.
//
// A stream is one long fraction, and each symbol narrows the span that it has to be in. `Span` does
// that in exact numbers, with no window and no carries. The encoder is proved to end with bytes
// that are in its last span, and the decoder to find a symbol whenever its bytes are in that one's
// span.
part of entropy

// The streams whose first `shifts + window_bytes` bytes are a number in `low..low + range`.
pub spec data Span { low: Int, range: Int, shifts: Int }

pub spec fn Span.whole() -> Span { Span { low: 0, range: full_range, shifts: 0 } }

// Where something that can't be coded leads. No stream is in it.
pub spec fn Span.nowhere() -> Span { Span { low: 0, range: 0, shifts: 0 } }

pub spec fn Span.has(self, bytes: [u8]) -> Bool {
  @shifts < bytes.size and @low <= leading(bytes, @shifts + window_bytes) < @low + @range
}

// The number in a stream's first bytes, with zeros after its end.
spec fn leading(bytes: [u8], count: Int) -> Int {
  if count <= 0 {
    0
  } else {
    leading(bytes, count - 1) * 256 + (bytes.get(count - 1) else 0)
  }
}

pub spec fn Encoder.span(self) -> Span {
  Span { low: big_endian(@bytes) * full_range + @low, range: @range, shifts: @bytes.size }
}

pub spec fn Decoder.span(self) -> Span {
  Span { low: leading(@bytes, @next) - @code, range: @range, shifts: @next - window_bytes }
}

// The same span, measured in small enough steps to be divided again.
spec fn Span.settled(self) -> Span {
  decreases min_range - @range

  if not (0 < @range < min_range and @shifts >= 0) { return self }
  Span { low: @low * 256, range: @range * 256, shifts: @shifts + 1 }.settled()
}

spec fn Span.part(self, start: Int, size: Int) -> Span {
  if not (0 <= start and 0 < size and start + size <= @range) { return Span.nowhere() }
  Span { low: @low + start, range: size, shifts: @shifts }.settled()
}

pub spec fn Span.after_symbol(self, counts: Counts, context: Int, symbol: Int) -> Span {
  if not counts.can_add(context, symbol) { return Span.nowhere() }
  unit = @range / counts.total_weight(context)
  @part(unit * counts.weight_below(context, symbol), unit * counts.weight(context, symbol))
}

pub spec fn low_bits(value: Int, width: Int) -> Int { value.floor_mod(1 << max(width, 0)) }

spec fn piece_of(value: Int, width: Int, shift: Int) -> Int {
  low_bits(value >> max(shift, 0), min(width - shift, max_bits_at_once))
}

// Takes the value's bits from `shift` up to `width`.
pub spec fn Span.after_bits(self, value: Int, width: Int, shift: Int) -> Span {
  decreases width - shift

  if not 0 <= shift < width < number_lengths { return self }
  size = min(width - shift, max_bits_at_once)
  unit = @range >> size
  @part(unit * piece_of(value, width, shift), unit)
    .after_bits(value, width, shift + max_bits_at_once)
}

pub spec fn Span.after_number(self, lengths: Counts, context: Int, number: Number) -> Span {
  @after_symbol(lengths, context, length_of(number))
    .after_bits(sign_and_size(number), length_of(number), 0)
}

spec fn sign_and_size(number: Int) -> Int {
  if number < 0 { 1 - 2 * number } else { 2 * number }
}

// Each step only narrows the span, so a stream that's in the last span is in all the earlier ones.
proof fn part_narrows(span: Span, start: Int, size: Int, bytes: [u8]) {
  claim if span.part(start, size).has(bytes) {
    span.has(bytes)
      and start <= leading(bytes, span.shifts + window_bytes) - span.low < start + size
  }
}

// Adding 1 turns the 255s at the end into zeros, and raises the byte before them.
proof fn carry_adds_one(before: [u8], after: [u8], at: Int) {
  require before.size == after.size, 0 <= at < before.size
  require before[..at] == after[..at], after[at] == before[at] + 1
  require every i in at + 1..before.size { before[i] == 255 and after[i] == 0 }
  claim big_endian(after) == big_endian(before) + 1

  if at + 1 < before.size {
    carry_adds_one(before[..before.size - 1], after[..after.size - 1], at)
  }
}

proof fn no_room_to_carry(bytes: [u8]) {
  claim if every byte in bytes { byte == 255 } { big_endian(bytes) + 1 == pow256(bytes.size) }

  if bytes.size > 0 { no_room_to_carry(bytes[..bytes.size - 1]) }
}

proof fn zeros_follow(bytes: [u8]) {
  claim leading(bytes, bytes.size + window_bytes - 1) == big_endian(bytes) * min_range
}

proof fn bits_narrow(span: Span, value: Int, width: Int, shift: Int, bytes: [u8]) {
  decreases width - shift
  claim if span.after_bits(value, width, shift).has(bytes) { span.has(bytes) }

  if 0 <= shift < width < number_lengths {
    size = min(width - shift, max_bits_at_once)
    unit = span.range >> size
    start = unit * piece_of(value, width, shift)
    bits_narrow(span.part(start, unit), value, width, shift + max_bits_at_once, bytes)
  }
}

pub proof fn symbol_narrows(span: Span, counts: Counts, context: Int, symbol: Int, bytes: [u8]) {
  claim if span.after_symbol(counts, context, symbol).has(bytes) { span.has(bytes) }

  if counts.can_add(context, symbol) {
    unit = span.range / counts.total_weight(context)
    part_narrows(
      span,
      unit * counts.weight_below(context, symbol),
      unit * counts.weight(context, symbol),
      bytes,
    )
  }
}

pub proof fn number_narrows(
  span: Span,
  lengths: Counts,
  context: Int,
  number: Number,
  bytes: [u8],
) {
  spec after_length = span.after_symbol(lengths, context, length_of(number))
  claim if span.after_number(lengths, context, number).has(bytes) {
    after_length.has(bytes) and span.has(bytes)
  }

  bits_narrow(after_length, sign_and_size(number), length_of(number), 0, bytes)
  symbol_narrows(span, lengths, context, length_of(number), bytes)
}

// The code is in this symbol's share of the range.
spec fn Decoder.points_at(self, counts: Counts, context: Int, symbol: Int) -> Bool {
  if not counts.can_add(context, symbol) { return false }
  unit = @range / counts.total_weight(context)
  unit * counts.weight_below(context, symbol)
    <= @code
    < unit * counts.weight_below(context, symbol + 1)
}

proof fn code_points_at_symbol(decoder: Decoder, counts: Counts, context: Int, symbol: Int) {
  require decoder.span().after_symbol(counts, context, symbol).has(decoder.bytes)
  claim decoder.points_at(counts, context, symbol)

  weights_add_up(counts, context, symbol)
  unit = decoder.range / counts.total_weight(context)
  part_narrows(
    decoder.span(),
    unit * counts.weight_below(context, symbol),
    unit * counts.weight(context, symbol),
    decoder.bytes,
  )
}

proof fn code_points_at_piece(decoder: Decoder, value: Int, width: Int, shift: Int) {
  require 0 <= shift < width < number_lengths
  require decoder.span().after_bits(value, width, shift).has(decoder.bytes)

  spec size = min(width - shift, max_bits_at_once)
  spec unit = decoder.range >> size
  spec piece = piece_of(value, width, shift)
  claim decoder.span().part(unit * piece, unit).has(decoder.bytes)
  claim unit > 0 and decoder.code / unit == piece

  bits_narrow(
    decoder.span().part(unit * piece, unit),
    value,
    width,
    shift + max_bits_at_once,
    decoder.bytes,
  )
  part_narrows(decoder.span(), unit * piece, unit, decoder.bytes)
}

proof fn pieces_join(value: Int, width: Width, shift: Int) {
  require shift is 0 | 16 | 32, shift < width
  claim low_bits(value, min(shift + max_bits_at_once, width))
    == low_bits(value, shift) + (piece_of(value, width, shift) << shift)
}

// A number can be worked out from its length and the bits that are put for it.
spec fn is_spelled(number: Number) -> Bool {
  length = length_of(number)
  if length == 0 { return number == 0 }
  rest = low_bits(sign_and_size(number), length)
  magnitude = (1 << (length - 1)) + rest / 2
  number == if rest % 2 == 1 { -magnitude } else { magnitude }
}

proof fn spelling_is_whole(number: Number) { claim is_spelled(number) }

// `put_number` takes any sink, so it can't say what it does to an Encoder. Nothing calls this,
// which is here to claim that for every number, however long.
pub fn put_number_in_stream(
  edit encoder: Encoder,
  edit lengths: Counts,
  context: Int,
  number: Number,
) {
  claim encoder.span() == (old encoder).span().after_number(old lengths, context, number)
  claim lengths == (old lengths).after(context, length_of(number))

  put_number(edit encoder, edit lengths, context, number)
}
