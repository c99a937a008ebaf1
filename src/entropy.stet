// An adaptive range coder, and a meter that says how many bits it would write.
//
// A symbol's probability comes from how often it has been seen in its context, and nothing is ever
// forgotten. So the total cost of some symbols doesn't depend on their order, and any one of them
// can be taken back out of the total. That's how a surface's saving is found without coding the
// whole mesh again, so don't make the counts decay.

part proofs/entropy, proofs/range_coder

// The bytes aren't something that the encoder could have written.
pub data Damaged {}

// Each sighting of a symbol weighs this much, against 1 for a symbol that hasn't been seen.
const sighting = 16

// The coder works on a window of 56 bits, and moves it on when the top byte is settled.
const window_bytes = 7
const full_range = 1 << 56
const min_range = 1 << 48

// Taking few bits from the range at a time keeps its rounding error too small to matter.
const max_bits_at_once = 16

type Contexts = Int where 1 <= it <= 1024
type Alphabet = Int where 1 <= it <= number_lengths

// How often each symbol has been seen in each context.
pub type Counts {
  pub readonly contexts: Contexts,
  pub readonly alphabet: Alphabet,
  seen: List<u32>,
  totals: List<u32>,
}
  claim @totals.size == @contexts and @seen.size == @contexts * @alphabet
  claim every context, total in @totals { total == row(@seen, @alphabet, context).sum() }

pub fn Counts.new(contexts: Contexts, alphabet: Alphabet) -> Counts {
  claim result.contexts == contexts and result.alphabet == alphabet and result.sightings() == 0

  Counts {
    contexts,
    alphabet,
    seen: List.filled(contexts * alphabet, u32(0)),
    totals: List.filled(contexts, u32(0)),
  }
}

fn Counts.weight(self, context: Int, symbol: Int) -> Int {
  sighting * Int(@seen[context * @alphabet + symbol]) + 1
}

fn Counts.total_weight(self, context: Int) -> Int { sighting * Int(@totals[context]) + @alphabet }

// No mesh has this many symbols in one context, but a forged file could.
fn Counts.is_full(self, context: Int) -> Bool { @totals[context] == u32.max_value() }

fn Counts.probability(self, context: Int, symbol: Int) -> F64 {
  F64(@weight(context, symbol)) / F64(@total_weight(context))
}

fn Counts.add(edit self, context: Int, symbol: Int) {
  require 0 <= context < @contexts and 0 <= symbol < @alphabet and not @is_full(context)
  claim never panics
  claim self == (old self).after(context, symbol) and @sightings() == (old self).sightings() + 1

  @seen[context * @alphabet + symbol] += 1
  @totals[context] += 1
}

fn Counts.remove(edit self, context: Int, symbol: Int) {
  require 0 <= context < @contexts and 0 <= symbol < @alphabet

  @seen[context * @alphabet + symbol] -= 1
  @totals[context] -= 1
}

// Where symbols go. The same code writes a thing and prices it, so the two can't disagree.
pub trait Sink {
  put_symbol(edit self, edit counts: Counts, context: Int, symbol: Int)
    require 0 <= context < counts.contexts and 0 <= symbol < counts.alphabet

  // Puts the low `width` bits of the value, which cost one bit each.
  put_bits(edit self, value: Int, width: Width)
}

// Adds up what symbols cost. While it's refunding, it takes back symbols that were put earlier.
//
// It multiplies their probabilities, and only takes a logarithm before the product would overflow.
pub type Meter { pub is_refunding: Bool = false, settled_bits: F64 = 0.0, probability: F64 = 1.0 }

pub fn Meter.new() -> Meter { Meter {} }
pub fn Meter.bits(self) -> F64 { @settled_bits - @probability.log2() }

pub Meter is Sink {
  fn put_symbol(edit self, edit counts: Counts, context: Int, symbol: Int) {
    if @is_refunding {
      counts.remove(context, symbol)
      @probability /= counts.probability(context, symbol)
    } else {
      @probability *= counts.probability(context, symbol)
      counts.add(context, symbol)
    }

    if not 1e-200 < @probability < 1e200 { (@settled_bits, @probability) = (@bits(), 1.0) }
  }

  fn put_bits(edit self, _value: Int, width: Width) {
    @settled_bits += F64(if @is_refunding { -width } else { width })
  }
}

// `low` can pass the top of the window, which is a carry into the bytes that have been written.
pub type Encoder {
  bytes: List<u8> = [],
  low: Int = 0,
  range: Int = full_range,
  pub readonly marked: ProofOnly<Span> = proof_only(Span.whole()),
}
  claim min_range <= @range <= full_range and 0 <= @low and @low + @range <= 2 * full_range
  // A carry never runs off the front.
  claim big_endian(@bytes) * full_range + @low + @range <= pow256(@bytes.size) * full_range
  // Nothing that's put later spoils what was put before the mark.
  claim every stream: List<u8> {
    if @span().has(stream) { @marked.has(stream) }
  }

pub fn Encoder.new() -> Encoder {
  claim result.span() == Span.whole()

  Encoder {}
}

// This does nothing when it runs. It lets a proof use the start of a stream, whatever follows it.
pub fn Encoder.mark(edit self) {
  claim @span() == (old self).span() and @marked == @span()

  @marked = proof_only(@span())
}

// How many bits have been put, including those that aren't settled yet.
pub fn Encoder.bits(self) -> F64 { 8.0 * F64(@bytes.size + window_bytes) - F64(@range).log2() }

pub Encoder is Sink {
  fn put_symbol(edit self, edit counts: Counts, context: Int, symbol: Int) {
    claim @span() == (old self).span().after_symbol(old counts, context, symbol)
    claim counts == (old counts).after(context, symbol)

    var below = 0
    for other in 0..symbol {
      invariant below == counts.weight_below(context, other)

      proof weights_add_up(counts, context, other)
      below += counts.weight(context, other)
    }

    proof weights_add_up(counts, context, symbol)
    unit = @range / counts.total_weight(context)
    @narrow(unit * below, unit * counts.weight(context, symbol))
    counts.add(context, symbol)
  }

  fn put_bits(edit self, value: Int, width: Width) {
    claim @span() == (old self).span().after_bits(value, width, 0)

    for shift in 0..width by max_bits_at_once { @put_piece(value, width, shift) }
  }
}

// Puts as many of the bits from `shift` on as are taken at once.
fn Encoder.put_piece(edit self, value: Int, width: Width, shift: Size) {
  proved require shift < width
  claim @span().after_bits(value, width, shift + max_bits_at_once)
    == (old self).span().after_bits(value, width, shift)

  size = min(width - shift, max_bits_at_once)
  unit = @range >> size
  piece = (value >> shift) & ((1 << size) - 1)
  prove piece == piece_of(value, width, shift) and unit * piece + unit <= @range
  @narrow(unit * piece, unit)
}

fn Encoder.narrow(edit self, start: Int, size: Int) {
  proved require 0 <= start and 0 < size and start + size <= @range
  claim @span() == (old self).span().part(start, size)

  prove every bytes: List<u8> {
    if @span().part(start, size).has(bytes) { @span().has(bytes) }
  } by {
    part_narrows(@span(), start, size, bytes)
  }

  @low += start
  @range = size
  while @range < min_range {
    invariant 0 < @range <= full_range and 0 <= @low and @low + @range <= 2 * full_range
    invariant Span {
      low: big_endian(@bytes) * full_range + @low,
      range: @range,
      shifts: @bytes.size,
    }.settled() == (old self).span().part(start, size)

    @low = write_top_byte(edit @bytes, @low) << 8
    @range <<= 8
  }
}

// Returns the rest of the window.
fn write_top_byte(edit bytes: List<u8>, low: Int) -> Int {
  proved require 0 <= low < 2 * full_range
  proved require big_endian(bytes) * full_range + low < pow256(bytes.size) * full_range
  claim bytes.size == old bytes.size + 1 and 0 <= result < min_range
  claim big_endian(bytes) * min_range + result == big_endian(old bytes) * full_range + low

  if low >= full_range { carry(edit bytes) }
  bytes.push(u8(low % full_range / min_range))
  low % min_range
}

fn carry(edit bytes: [u8]) {
  proved require big_endian(bytes) + 1 < pow256(bytes.size)
  claim big_endian(bytes) == big_endian(old bytes) + 1

  for at in reverse 0..bytes.size {
    // The carry has passed only 255s, and left zeros behind it.
    invariant every i in at..bytes.size { (old bytes)[i] == 255 and bytes[i] == 0 }

    bytes[at] = bytes[at] +% 1
    if bytes[at] != 0 {
      proof carry_adds_one(old bytes, bytes, at)
      return
    }
  }

  proof no_room_to_carry(old bytes)
}

// One more byte is enough, because the decoder reads zeros after it.
pub fn Encoder.finish(take self) -> List<u8> {
  claim (old self).span().has(result) and (old self).marked.has(result)

  Encoder { bytes, low, .. } = take self
  var stream = bytes
  _ = write_top_byte(edit stream, low + min_range - 1)
  proof zeros_follow(stream)
  stream
}

// `code` is how far the input's number is above the low end of the range.
pub type Decoder { pub readonly bytes: [u8], next: Int, code: Int, range: Int }
  claim window_bytes <= @next and 0 <= @code < @range and min_range <= @range <= full_range

pub fn Decoder.new(bytes: [u8]) -> Decoder {
  claim never panics
  claim result.bytes == bytes and result.span() == Span.whole()

  var code = 0
  for at in 0..window_bytes { code = (code << 8) + Int(bytes.get(at) else 0) }

  Decoder { bytes, next: window_bytes, code, range: full_range }
}

pub fn Decoder.symbol(edit self, edit counts: Counts, context: Int) -> Int fails Damaged {
  require 0 <= context < counts.contexts
  claim never panics
  claim if succeeds { 0 <= result < counts.alphabet }
  claim @bytes == old @bytes

  // It finds the symbol that was put, and then it's where the encoder was.
  claim every put: Int {
    if (old self).span().after_symbol(old counts, context, put).has(@bytes) {
      succeeds and result == put
    }
  }

  claim if succeeds {
    @span() == (old self).span().after_symbol(old counts, context, result)
      and counts == (old counts).after(context, result)
  }

  prove every put: Int {
    if @span().after_symbol(counts, context, put).has(@bytes) { @points_at(counts, context, put) }
  } by {
    code_points_at_symbol(self, counts, context, put)
  }

  if counts.is_full(context) { fail Damaged {} }
  unit = @range / counts.total_weight(context)
  var start = 0
  for symbol in 0..counts.alphabet {
    invariant start == unit * counts.weight_below(context, symbol) and start <= @code
    invariant every earlier in 0..symbol { not @points_at(counts, context, earlier) }

    proof weights_add_up(counts, context, symbol)
    size = unit * counts.weight(context, symbol)
    prove start + size == unit * counts.weight_below(context, symbol + 1) <= @range
    if @code < start + size {
      prove every later in symbol + 1..counts.alphabet {
        not @points_at(counts, context, later)
      } by {
        weights_rise(counts, context, symbol + 1, later)
      }

      @narrow(start, size)
      counts.add(context, symbol)
      return symbol
    }

    start += size
  }

  fail Damaged {}
}

pub fn Decoder.bits(edit self, width: Width) -> Int fails Damaged {
  claim never panics
  claim if succeeds { 0 <= result < 1 << width }
  claim @bytes == old @bytes

  // It finds the bits that were put, and then it's where the encoder was.
  claim every put: Int {
    if (old self).span().after_bits(put, width, 0).has(@bytes) {
      succeeds
        and result == low_bits(put, width)
        and @span() == (old self).span().after_bits(put, width, 0)
    }
  }

  var value = 0
  for shift in 0..width by max_bits_at_once {
    invariant 0 <= value < 1 << min(shift, width) and @bytes == old @bytes
    invariant every put: Int {
      if (old self).span().after_bits(put, width, 0).has(@bytes) {
        value == low_bits(put, min(shift, width))
          and @span().after_bits(put, width, shift) == (old self).span().after_bits(put, width, 0)
      }
    }

    prove every put: Int {
      low_bits(put, min(shift + max_bits_at_once, width))
        == low_bits(put, shift) + (piece_of(put, width, shift) << shift)
    } by {
      pieces_join(put, width, shift)
    }

    value += @piece(width, shift) << shift
  }

  value
}

// Reads as many of the bits from `shift` on as are taken at once.
fn Decoder.piece(edit self, width: Width, shift: Size) -> Int fails Damaged {
  proved require shift < width
  claim never panics
  claim @bytes == old @bytes
  claim if succeeds { 0 <= result < 1 << min(width - shift, max_bits_at_once) }
  claim every put: Int {
    if (old self).span().after_bits(put, width, shift).has(@bytes) {
      succeeds
        and result == piece_of(put, width, shift)
        and @span().after_bits(put, width, shift + max_bits_at_once)
          == (old self).span().after_bits(put, width, shift)
    }
  }

  size = min(width - shift, max_bits_at_once)
  unit = @range >> size
  piece = @code / unit
  prove every put: Int {
    if @span().after_bits(put, width, shift).has(@bytes) {
      piece == piece_of(put, width, shift) and @span().part(unit * piece, unit).has(@bytes)
    }
  } by {
    code_points_at_piece(self, put, width, shift)
  }

  if piece >= 1 << size { fail Damaged {} }
  @narrow(unit * piece, unit)
  piece
}

fn Decoder.narrow(edit self, start: Int, size: Int) fails Damaged {
  proved require 0 <= start <= @code < start + size <= @range
  claim never panics
  claim terminates
  claim @bytes == old @bytes
  claim if (old self).span().part(start, size).has(@bytes) { succeeds }
  claim if succeeds { @span() == (old self).span().part(start, size) }

  var code = @code - start, range = size, next = @next
  while range < min_range {
    invariant Span {
      low: leading(@bytes, next) - code,
      range,
      shifts: next - window_bytes,
    }.settled() == @span().part(start, size)

    decreases full_range - range

    if next >= @bytes.size + window_bytes - 1 { fail Damaged {} }
    code = (code << 8) + Int(@bytes.get(next) else 0)
    next += 1
    range <<= 8
  }

  (@code, @range, @next) = (code, range, next)
}

// A number is coded as a symbol for its length in bits, and then its sign and its lower bits.
pub const number_lengths = 48
pub type Number = Int where -(1 << (number_lengths - 1)) < it < 1 << (number_lengths - 1)
pub type Width = Int where 0 <= it < number_lengths

pub fn length_of(number: Number) -> Width { u64(number.abs()).bit_width() }

pub fn put_number(edit sink: any Sink, edit lengths: Counts, context: Int, number: Number) {
  length = length_of(number)
  sink.put_symbol(edit lengths, context, length)

  // The top bit is always 1, so it's left out to make room for the sign.
  sink.put_bits(number.abs() * 2 + Int(number < 0), length)
}

pub fn Decoder.number(edit self, edit lengths: Counts, context: Int) -> Number fails Damaged {
  require 0 <= context < lengths.contexts
  claim never panics
  claim @bytes == old @bytes

  // It finds the number that was put, and then it's where the encoder was.
  claim every put: Number {
    if (old self).span().after_number(old lengths, context, put).has(@bytes) {
      succeeds
        and result == put
        and @span() == (old self).span().after_number(old lengths, context, put)
        and lengths == (old lengths).after(context, length_of(put))
    }
  }

  prove every put: Number {
    if @span().after_number(lengths, context, put).has(@bytes) {
      @span().after_symbol(lengths, context, length_of(put)).has(@bytes)
    }
  } by {
    number_narrows(@span(), lengths, context, put, @bytes)
  }

  prove every put: Number { is_spelled(put) } by { spelling_is_whole(put) }

  length = @symbol(edit lengths, context)
  if length == 0 { return 0 }
  rest = @bits(length)
  magnitude = (1 << (length - 1)) + rest / 2
  if rest % 2 == 1 { -magnitude } else { magnitude }
}
