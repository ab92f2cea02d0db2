// Packs and unpacks whole streams, with a block on each thread.
//
// Blocks are cut at fixed sizes and written in order, so nothing depends on the threads or on how
// the input arrives. A fold stays only a few blocks per thread ahead, which bounds the memory.
import cores
import io
import ./block { Checking, Packed }
import ./container { BlockSize, Chain }
import ./damage { Damage }
import ./input { Input }
import ./modelling
import ./output { Output }
import ./sink { Sink }

// Says why an archive was refused, and where in it the bad header or block begins.
pub data Refusal { damage: Damage, offset: Int }

// Returns the next `size` bytes, or fewer if the input ends first.
pub fn read_up_to(edit input: io.Reader, size: Size) -> List<u8> {
  // Taking a chunk at a time keeps the reader's own buffer small.
  var bytes = List<u8>()
  while bytes.size < size and input.fill(1) > 0 {
    bytes.reserve_exact(size - bytes.size)
    chunk_size = min(input.buffered().size, size - bytes.size)
    bytes.extend(input.buffered()[..chunk_size])
    input.skip(chunk_size)
  }

  bytes
}

pub fn read_block(edit input: io.Reader, block_size: BlockSize) -> List<u8>? {
  contents = read_up_to(edit input, block_size)
  if contents.is_empty() { none } else { contents }
}

type ArchiveWriter { output: Output, chain: Chain }

pub fn pack(
  input: Input,
  block_size: BlockSize,
  checking: Checking,
  take destination: Output,
) -> Output {
  // Some inputs, such as a folder, only fail once they're read, and nothing is written before that.
  var reader = input.reader()
  _ = reader.fill(1)

  (header, chain) = container.write_archive_header(block_size)
  destination.add(header)
  var (archive, _) = cores.fold_stream(
    reader,
    (edit source) => read_block(edit source, block_size),
    :in_order,
    ArchiveWriter { output: destination, chain },
    contents => block.pack(contents, modelling.all_models, checking),
    (edit writer, take packed) => {
      writer.output.add(writer.chain.write_header(packed.header))
      writer.output.add(packed.payload)
    },
  )

  // This comes before the end marker, so a mixed archive that was printed is left unfinished.
  input.refuse_if_changed()
  archive.output.add(archive.chain.write_header(container.end_marker))
  take archive.output
}

type ArchiveReader { input: io.Reader, chain: Chain }

type Located { packed: Packed, offset: Int }
  claim @packed.header.size <= container.max_block_size

// Returns none only once it has read the end marker, and found nothing after it.
fn ArchiveReader.next(edit self) -> Located? {
  claim if succeeds and result is none { Chain.read_header returned none }

  offset = @input.position()
  bytes = read_up_to(edit @input, container.block_header_size)
  found = @chain.read_header(bytes) catch damage { fail Refusal { damage, offset } }
  header = found else {
    if @input.fill(1) > 0 {
      fail Refusal { damage: :trailing_bytes, offset: @input.position() }
    }

    return none
  }

  payload = read_up_to(edit @input, header.payload_size)
  if payload.size < header.payload_size { fail Refusal { damage: :truncated, offset } }
  Located { packed: Packed { header, payload }, offset }
}

// Adds each block to `destination` only after it has passed its checks.
pub fn unpack<S: Sink + Owned>(take input: io.Reader, take destination: S) -> S {
  // An archive is only accepted once its end marker has been read, and no block was refused.
  claim if succeeds {
    Chain.read_header returned none and block.unpack never failed
  }

  header = read_up_to(edit input, container.archive_header_size)
  chain = container.read_archive_header(header) catch damage { fail Refusal { damage, offset: 0 } }
  (written, _) = cores.fold_stream(
    ArchiveReader { input, chain },
    ArchiveReader.next,
    :in_order,
    destination,
    located => block.unpack(located.packed) catch damage {
      fail Refusal { damage, offset: located.offset }
    },
    (edit so_far, take contents) => so_far.add(contents),
  )

  written
}
