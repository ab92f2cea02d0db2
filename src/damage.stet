// The reasons for refusing an archive.
pub table Damage   | message: Str {
  invalid_contents | "a block's contents make no sense"
}
