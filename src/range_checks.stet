// Gives the CRC-32s of overlapping ranges of a stream, without reading each one through.
//
// In a table of small numbers, most offsets look like the header of a long block, and checking each
// payload afresh would take hours. So this keeps a running CRC at regular stops. If two CRCs are
// continued over the same bytes, their difference is multiplied by a factor that depends only on
// the number of bytes. That takes a range's own CRC from its first stop to its last in one step.
import crc { crc32 }

const stride = 64
const zeros = [u8(0); stride]

// These are polynomials with the lowest power in the highest bit, as in a CRC-32.
const one: u32 = 0x8000_0000
const polynomial: u32 = 0xedb8_8320

pub type RangeChecks {
  first_stop: Int = 0,            // Stop n is at offset n * stride in the stream.
  running: Deque<u32> = Deque(),  // The running CRC at each stop from that one on.
  factors: List<u32> = [one],     // The factor for each number of strides.
}

pub fn RangeChecks.new() -> RangeChecks { RangeChecks {} }

// Returns the CRC-32 of `bytes`, which are at `offset` in the stream. It forgets the stops before
// that, so it's only fast if offsets seldom go back.
pub fn RangeChecks.of(edit self, bytes: [u8], offset: Size) -> u32 {
  if bytes.size < 2 * stride { return crc32(0, bytes) }

  stop = offset.ceil_div(stride)
  start = stop * stride - offset
  strides = (bytes.size - start) / stride
  @move_to(stop)
  for done in @running.size - 1..strides {
    @running.push_back(crc32(@running[done], bytes[start + done * stride..][..stride]))
  }

  for done in @factors.size - 1..strides { @factors.push(~crc32(~@factors[done], zeros)) }

  difference = crc32(0, bytes[..start]) ^ @running[0]
  at_last_stop = @running[strides] ^ multiply(difference, @factors[strides])
  crc32(at_last_stop, bytes[start + strides * stride..])
}

fn RangeChecks.move_to(edit self, stop: Int) {
  if @first_stop <= stop < @first_stop + @running.size {
    for _ in @first_stop..stop { _ = @running.pop_front() }
  } else {
    @running.clear()
    @running.push_back(0)
  }

  @first_stop = stop
}

fn multiply(a: u32, b: u32) -> u32 {
  var product: u32 = 0
  for bit in 0..32 {
    product = (product >> 1) ^ ((product & 1) * polynomial) ^ (((a >> bit) & 1) * b)
  }

  product
}
