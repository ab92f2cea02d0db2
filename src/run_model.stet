// Entropy-codes block-sorted bytes, as a move-to-front rank and a size for each run.
import ./damage { Damage }
import ./estimates { Digits, Number, Width, Widths, code_width_by_both, new_widths, width_of }
import ./move_to_front { Recency, each_run }
import ./range_coder { Coder, Decoder, Encoder }

// A Number can't be 0. That rank occurs at most once, so it gets the longest code.
const rank_zero_code = 256

// A running average of recent numbers' widths, in 256ths.
type Trend = u16

inline fn follow(edit trend: Trend, width: Width) {
  trend = u16((7 * Int(trend) + 256 * width) / 8)
}

inline fn level_of(trend: Trend) -> Int { min(Int(trend) / 96, 15) }

// Each width is coded by two contexts, and each table is indexed by the two parts of its context.
type Model {
  ranks_by_rival: List<[Widths; 16]>,    // The byte of rank 1, and the ranks' trend.
  ranks_by_history: List<[Widths; 4]>,   // The last four ranks, and the last size.
  sizes_by_byte: List<[Widths; 16]>,     // The run's byte, and the trend of that byte's sizes.
  sizes_by_history: List<[Widths; 16]>,  // The last two ranks, and the sizes' trend.
  rank_digits: Digits,
  size_digits: Digits,

  history: u8 = 0,  // Two bits for each of the last four ranks, with the latest lowest.
  rank_trend: Trend = 0,
  size_trend: Trend = 0,
  byte_trends: [Trend; 256],
  last_size_width: Width = 0,
  last_byte: u8 = 0,
  rival: u8 = 1,  // The byte before that one, which has rank 1 and is the likeliest to come next.
}

fn Model.new() -> Model {
  Model {
    ranks_by_rival: List.filled(256, [new_widths(); 16]),
    ranks_by_history: List.filled(256, [new_widths(); 4]),
    sizes_by_byte: List.filled(256, [new_widths(); 16]),
    sizes_by_history: List.filled(16, [new_widths(); 16]),
    rank_digits: Digits.new(),
    size_digits: Digits.new(),
    byte_trends: [0; 256],
  }
}

inline fn Model.code_rank(edit self, edit coder: any Coder, rank: Number) -> Number {
  width = code_width_by_both(
    edit coder,
    edit @ranks_by_rival[@rival][level_of(@rank_trend)],
    edit @ranks_by_history[@history][min(@last_size_width, 3)],
    width_of(rank),
  )

  coded = @rank_digits.code(edit coder, width, rank)
  follow(edit @rank_trend, width)
  @history = (@history <<% 2) | u8(min(coded - 1, 3))
  coded
}

inline fn Model.code_size(edit self, edit coder: any Coder, byte: u8, size: Number) -> Number {
  width = code_width_by_both(
    edit coder,
    edit @sizes_by_byte[byte][level_of(@byte_trends[byte])],
    edit @sizes_by_history[@history % 16][level_of(@size_trend)],
    width_of(size),
  )

  follow(edit @size_trend, width)
  follow(edit @byte_trends[byte], width)
  @last_size_width = width
  @rival = replace(edit @last_byte, byte)
  @size_digits.code(edit coder, width, size)
}

pub fn encode(bytes: [u8]) -> List<u8> {
  var encoder = Encoder.new(), model = Model.new()
  each_run(bytes, (rank, byte, size) => {
    _ = model.code_rank(edit encoder, if rank == 0 { rank_zero_code } else { Int(rank) })
    _ = model.code_size(edit encoder, byte, size)
  })

  encoder.finish()
}

pub fn decode(input: [u8], total_size: Size) -> List<u8> {
  var decoder = Decoder.new(input), model = Model.new(), recency = Recency.new()
  var bytes = List.filled(total_size, u8(0)), filled = 0
  while filled < total_size {
    code = model.code_rank(edit decoder, 1)
    rank = u8.of(if code == rank_zero_code { 0 } else { code }) else fail Damage.invalid_contents
    byte = recency.promote(rank)
    size = model.code_size(edit decoder, byte, 1)
    if size > total_size - filled { fail Damage.invalid_contents }
    bytes[filled..filled + size].fill(byte)
    filled += size
  }

  decoder.finish()
  bytes
}
