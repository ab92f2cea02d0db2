// Accounts for a damaged archive, given its intact blocks in order: what's skipped, where the
// breaks are, and what each piece between them holds.
import ./container { BlockSize, archive_header_size, block_header_size }
import ./date_finder { DateFinder, WrittenSpan }
import ./search { Intact, Sequel, Start }

pub data Break { offset: Int, skipped: Int }

// A line of the report.
pub type Entry = intact(size: Int, span: WrittenSpan?) | damaged(Break)

pub fn Entry.line(self) -> Text {
  match self {
    :intact(size, none) => "intact: {size} bytes\n"
    :intact(size, some(found)) => "intact: {size} bytes, {found.first} to {found.last}\n"
    :damaged(gap) => "damaged: {gap.skipped} bytes at byte {gap.offset}\n"
  }
}

// An archive is sound if `unpack` would accept it, and ruined if it's not and no block is intact.
pub type Condition = sound | damaged | ruined

pub type Ledger {
  block_size: BlockSize? = none,
  kept_to: Int = 0,           // The end of the last bytes that weren't skipped.
  sequel: Sequel = :nothing,  // What came after the last block, or else the starting header.
  is_sound: Bool = true,
  piece_size: Int = 0,
  finder: DateFinder = DateFinder.new(),
}

pub fn Ledger.new(start: Start?) -> Ledger {
  Start { block_size, sequel } = start else return Ledger {}
  Ledger { block_size, kept_to: archive_header_size + marker_size(sequel), sequel }
}

fn marker_size(sequel: Sequel) -> Size {
  if sequel == :end_marker { block_header_size } else { 0 }
}

spec fn ends_with_break(entries: [Entry], from: Int, to: Int) -> Bool {
  entries.last() is some(:damaged(gap)) and gap.offset == from and gap.skipped == to - from
}

// Returns the piece and the break that end before this block, if there are any.
pub fn Ledger.add(edit self, intact: Intact) -> List<Entry> {
  // There's a break just when the block doesn't follow.
  claim result.is_empty() == (intact.place.offset == old @kept_to and old @sequel == :block)
  claim result.is_empty() or result.last() is some(:damaged(_))

  // No byte is passed over in silence, or leaves the archive sound.
  claim if intact.place.offset > old @kept_to {
    ends_with_break(result, old @kept_to, intact.place.offset) and not @is_sound
  }

  claim if @is_sound { old @is_sound and result.is_empty() }

  place = intact.place
  var entries = List<Entry>()
  if not (place.offset == @kept_to and @sequel == :block) {
    entries = @break_at(place.offset)
    @piece_size = 0
    @finder = DateFinder.new()
  }

  if not (@block_size is some(limit) and place.header.fields().fits(limit)) { @is_sound = false }
  @kept_to = place.end() + marker_size(place.sequel)
  @sequel = place.sequel
  @piece_size += intact.contents.size
  @finder.add(intact.contents)
  entries
}

// Returns the last piece, and the break after it, if there are any.
pub fn Ledger.finish(edit self, file_size: Size) -> List<Entry> {
  // Nor are the file's last bytes, or the lack of an end marker.
  claim if file_size > old @kept_to or (file_size == old @kept_to and old @sequel != :end_marker) {
    ends_with_break(result, old @kept_to, file_size) and not @is_sound
  }

  claim if @is_sound { old @is_sound }

  if file_size == @kept_to and @sequel == :end_marker { @piece() } else { @break_at(file_size) }
}

pub fn Ledger.condition(self) -> Condition {
  if @is_sound { :sound } else if @piece_size > 0 { :damaged } else { :ruined }
}

fn Ledger.break_at(edit self, offset: Size) -> List<Entry> {
  @is_sound = false

  // If a block overlaps the one before, nothing was skipped.
  from = min(@kept_to, offset)
  @piece() + [:damaged(Break { offset: from, skipped: offset - from })]
}

fn Ledger.piece(self) -> List<Entry> {
  if @piece_size == 0 { [] } else { [:intact(@piece_size, @finder.span)] }
}
