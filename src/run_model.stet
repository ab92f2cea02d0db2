// Entropy-codes block-sorted bytes, as a move-to-front rank and a size for each run.
import ./damage { Damage }
import ./estimates { Number, NumberModel }
import ./move_to_front { Recency, each_run }
import ./range_coder { Coder, Decoder, Encoder }

// A Number can't be 0. That rank occurs at most once, so it gets the longest code.
const rank_zero_code = 256

const class_count = 4

// Sorts numbers into 1, 2 to 3, 4 to 7, and the rest.
inline fn class_of(number: Number) -> Int { min(u64(number).bit_width(), class_count) - 1 }

type Model {
  ranks: List<NumberModel>,  // By the classes of the last run's rank and size.
  sizes: List<NumberModel>,  // By the classes of this run's rank and of its byte's last size.
  rank_class: Int = 0,
  size_class: Int = 0,
  size_classes: [u8; 256],
}

fn Model.new() -> Model {
  Model {
    ranks: List.filled(class_count * class_count, NumberModel.new()),
    sizes: List.filled(class_count * class_count, NumberModel.new()),
    size_classes: [0; 256],
  }
}

inline fn Model.code_rank(edit self, edit coder: any Coder, rank: Number) -> Number {
  coded = @ranks[@rank_class * class_count + @size_class].code(edit coder, rank)
  @rank_class = class_of(coded)
  coded
}

inline fn Model.code_size(edit self, edit coder: any Coder, byte: u8, size: Number) -> Number {
  coded = @sizes[@rank_class * class_count + @size_classes[byte]].code(edit coder, size)
  @size_class = class_of(coded)
  @size_classes[byte] = u8(@size_class)
  coded
}

pub fn encode(bytes: [u8]) -> List<u8> {
  var encoder = Encoder.new(), model = Model.new()
  each_run(bytes, (rank, byte, size) => {
    _ = model.code_rank(edit encoder, if rank == 0 { rank_zero_code } else { Int(rank) })
    _ = model.code_size(edit encoder, byte, size)
  })

  encoder.finish()
}

pub fn decode(input: [u8], total_size: Size) -> List<u8> {
  var decoder = Decoder.new(input), model = Model.new(), recency = Recency.new()
  var bytes = List.filled(total_size, u8(0)), filled = 0
  while filled < total_size {
    code = model.code_rank(edit decoder, 1)
    rank = u8.of(if code == rank_zero_code { 0 } else { code }) else fail Damage.invalid_contents
    byte = recency.promote(rank)
    size = model.code_size(edit decoder, byte, 1)
    if size > total_size - filled { fail Damage.invalid_contents }
    bytes[filled..filled + size].fill(byte)
    filled += size
  }

  decoder.finish()
  bytes
}
