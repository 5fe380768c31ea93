// Lays out the table that --brief prints, with three columns and a row of totals.
import unicode
import ./banzhaf
import ./power { Power }
import ./roster { Member }
import ./tenths

pub fn lay_out(members: [Member], power: Power) -> Text {
  require members.size == power.counts.size

  // The Total row has the sums of the figures that a reader finds above it.
  claim before unicode.format_table(rows, _) {
    rows.size == members.size + 2
      and (every row in rows { row.size == 3 })
      and votes_in(rows[rows.size - 1]) == rows[1..rows.size - 1].sum(row => votes_in(row))
      and tenths_in(rows[rows.size - 1]) == rows[1..rows.size - 1].sum(row => tenths_in(row))
  }

  // Those figures are each member's own.
  claim before unicode.format_table(rows, _) {
    any tenths.round(shares) returned figures {
      identical(shares, power) and every at, member in members {
        shows(rows[at + 1], member, figures[at], power.counts[at].value() == 0)
      }
    }
  }

  // A heavier member never reads less, and so equal ones read the same.
  spec weights = members.map(member => member.weight)
  claim before unicode.format_table(rows, _) {
    if banzhaf.follows_weight(weights, power.counts) {
      every light in 0..weights.size {
        every heavy in 0..weights.size {
          if weights[light] <= weights[heavy] {
            tenths_in(rows[light + 1]) <= tenths_in(rows[heavy + 1])
          }
        }
      }
    }
  }

  figures = tenths.round(power)
  var rows: List<List<Text>> = [["Member", "Votes", "% of power"]]
  for at, member in members {
    invariant rows.size == at + 1, every row in rows { row.size == 3 }
    invariant rows[1..].sum(row => votes_in(row)) == members[..at].sum(each => Int(each.weight))
    invariant rows[1..].sum(row => tenths_in(row)) == figures[..at].sum()
    invariant every done in 0..at {
      shows(rows[done + 1], members[done], figures[done], power.counts[done].value() == 0)
    }

    rows.push(member_row(member, figures[at], power.is_powerless(at)))
  }

  votes = members.sum(member => Int(member.weight))
  rows.push(total_row(votes, if power.total.is_zero() { none } else { figures.sum() }))
  unicode.format_table(rows, [:left, :right, :right])
}

fn member_row(member: Member, figure: Int, is_powerless: Bool) -> List<Text> {
  proved require figure >= 0, figure == 0 or not is_powerless

  claim shows(result, member, figure, is_powerless)

  // A little power and no power mustn't look alike.
  cell = if is_powerless {
    "powerless"
  } else if figure == 0 {
    "<0.1"
  } else {
    percent_text(figure)
  }

  [member.name, "{member.weight}", cell]
}

fn total_row(votes: Int, figure: Int?) -> List<Text> {
  proved require votes >= 0, (figure else 0) >= 0

  claim result.size == 3, votes_in(result) == votes, tenths_in(result) == (figure else 0)

  ["Total", "{votes}", figure.map(percent_text) else "-"]
}

fn percent_text(figure: Int) -> Text {
  proved require figure >= 0

  claim read_tenths(result.bytes) == figure

  "{figure / 10}.{figure % 10}"
}

spec fn shows(row: [Text], member: Member, figure: Int, is_powerless: Bool) -> Bool {
  row.size == 3
    and row[0] == member.name
    and votes_in(row) == member.weight
    and tenths_in(row) == figure
    and (row[2] == "powerless") == is_powerless
    and row[2] != "0.0"
}

spec fn votes_in(row: [Text]) -> Int {
  if row.size == 3 { value_of_digits(row[1].bytes, 10) } else { 0 }
}

spec fn tenths_in(row: [Text]) -> Int {
  if row.size == 3 { read_tenths(row[2].bytes) } else { 0 }
}

// Reads a cell such as "12.5". One that isn't a number, such as "<0.1", counts as nothing.
spec fn read_tenths(cell: [u8]) -> Int {
  point = cell.size - 2
  if point < 1 or cell[0] is not '0'..='9' or cell[point] != '.' { return 0 }
  10 * value_of_digits(cell[..point], 10) + value_of_digits(cell[point + 1..], 10)
}
