// The reasons for refusing an archive.
pub table Damage   | message: Str {
  not_an_archive   | "this isn't a hansard archive"
  unknown_version  | "the archive is in a format that this version doesn't know"
  truncated        | "the archive is truncated"
  damaged_header   | "a header is damaged or out of place"
  damaged_payload  | "a block is damaged"
  invalid_contents | "a block can't be decoded"
  wrong_contents   | "a block doesn't unpack to the bytes that were packed"
  trailing_bytes   | "there's more data after the end of the archive"
}
