// Measures what each model saves over plain block sorting, by packing blocks of text several ways.
import cores
import unicode
import ./archive
import ./block
import ./container { BlockSize, archive_header_size, block_header_size }
import ./input { Input }
import ./modelling { Models }

table Way    | title: Str              | models: Models {
  plain      | "plain block sorting"   | modelling.no_models
  wraps      | "with only line breaks" | Models { wraps: true }
  speakers   | "with only speakers"    | Models { speakers: true }
  capitals   | "with only capitals"    | Models { capitals: true }
  all_models | "with all three"        | modelling.all_models
}

const way_count = 5

// The size of the input, and of the whole archive that each way would make of it.
pub data Sizes { original: Int, archives: [Int; way_count] }

fn packed_size(contents: [u8], way: Way) -> Int {
  block_header_size + block.pack(contents, way.models, :unchecked).payload.size
}

fn measure_block(contents: [u8]) -> Sizes {
  // A block that gets no models takes no more packing here than it does in an archive.
  claim if not block.is_text(contents) { block.pack.calls.size <= 1 }

  var archives = [packed_size(contents, :plain); way_count]
  if block.is_text(contents) {
    for way in Way.all {
      if way != :plain { archives[Int(way)] = packed_size(contents, way) }
    }
  }

  Sizes { original: contents.size, archives }
}

pub fn measure(input: Input, block_size: BlockSize) -> Sizes {
  (sizes, _) = cores.fold_stream(
    input.reader(),
    (edit source) => archive.read_block(edit source, block_size),
    :in_order,
    Sizes { original: 0, archives: [archive_header_size + block_header_size; way_count] },
    contents => measure_block(contents),
    (edit total, take more) => {
      total.original += more.original
      for i in 0..way_count { total.archives[i] += more.archives[i] }
    },
  )

  input.refuse_if_changed()
  sizes
}

pub fn Sizes.table(self) -> Text {
  var rows: List<List<Text>> = [
    ["", "bytes", "bits a byte", "saved"],
    ["original", @original.with_commas()],
  ]
  for way in Way.all { rows.push(@row(way.title, @archives[Int(way)])) }
  unicode.format_table(rows, [:left, :right, :right, :right])
}

fn Sizes.row(self, title: Str, size: Int) -> List<Text> {
  plain = @archives[Int(Way.plain)]
  bits = if @original == 0 { "-" } else { (8.0 * F64(size) / F64(@original)).to_fixed(3) }
  [title, size.with_commas(), bits, "{(100.0 * F64(plain - size) / F64(plain)).to_fixed(1)}%"]
}
