// Why a text is refused. messages.stet has the words for each.
import ./screening { Dropped }

pub type Problem =
  | long_heading(first_line: Int)
  | unreadable_time(line: Int)
  | unreadable_level(line: Int)
  | other_column(line: Int)
  | thousands(line: Int)
  | too_far(line: Int)
  | conflict(minute: Int)
  | too_few(count: Int, dropped: Dropped)
  | too_sparse(step: Int, dropped: Dropped)
  | too_flat(dropped: Dropped)
