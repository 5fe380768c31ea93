// Shares a list's items between the cores, unless starting them would take longer than the work.
import parallel

pub fn filled_by<T>(size: Size, is_worth_it: Bool, item_at: pure fn(Int) -> T) -> List<T> {
  if is_worth_it { parallel.filled_by(size, item_at) } else { List.filled_by(size, item_at) }
}
