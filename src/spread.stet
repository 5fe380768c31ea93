// Shares a list's items between the cores, unless starting them would take longer than the work.
import parallel

pub fn filled_by<T>(size: Size, is_worth_it: Bool, item_at: pure fn(Int) -> T) -> List<T> {
  if is_worth_it { parallel.filled_by(size, item_at) } else { List.filled_by(size, item_at) }
}

// Works on at most `at_once` items at a time. They're dealt into that many shares, like cards, and
// a core goes through a share in order.
pub fn filled_in_shares<T: Copy>(size: Size, at_once: Size, item_at: pure fn(Int) -> T) -> List<T> {
  require at_once > 0

  shares = filled_by(at_once, at_once > 1, share => {
    List.filled_by((size - share).ceil_div(at_once), turn => item_at(turn * at_once + share))
  })

  List.filled_by(size, at => shares[at % at_once][at / at_once])
}
