// Proves that the settings which are accepted are exactly those that README.md's table allows.
// Nothing here is part of the C library.
//
// The same goes for `resume`. A chunker can only hold ValidSettings, which are those that `new`
// accepts, and `resume_follows` shows that its checkpoint is accepted.

part of chunker

// The table, a row at a time. It mustn't call `Settings.is_valid`, which is what it checks.
spec fn table_allows(settings: Settings) -> Bool {
  settings.min_size >= 1
    and settings.average_size >= settings.min_size
    and settings.average_size <= settings.max_size
    and settings.min_zero_run >= 1
    and settings.min_zero_run <= settings.max_size
    and settings.tiny_file_size <= settings.min_zero_run
}

// It takes plain numbers, as a C caller has, so that a limit on Settings' own type can't hide any.
pub fn new_accepts_what_the_table_allows(
  min_size: u32,
  average_size: u32,
  max_size: u32,
  min_zero_run: u32,
  tiny_file_size: u32,
) -> Chunker {
  spec settings = Settings { min_size, average_size, max_size, min_zero_run, tiny_file_size }
  claim succeeds == table_allows(settings)

  Chunker.new(Settings { min_size, average_size, max_size, min_zero_run, tiny_file_size })
}
