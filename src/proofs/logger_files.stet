// Why a file that's cut short, or has a byte changed, is damaged.
part of logger_file

// The counts in its head give a file's size.
pub proof fn a_short_file_is_damaged(file: [u8], size: Int) {
  require decode(file) is not none, 0 <= size < file.size

  claim decode(file[..size]) is none
}

pub proof fn a_changed_byte_is_damage(file: [u8], changed: [u8], at: Int) {
  require decode(file) is not none, 0 <= at < file.size
  require changed.size == file.size
    and every i in 0..file.size { (changed[i] != file[i]) == (i == at) }

  claim decode(changed) is none

  end = file.size - 4
  if at < end { crc.crc32_shows_change(0, file[..end], at, changed[at]) }
}
