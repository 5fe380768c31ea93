// Lays out the table that --brief prints, with three columns and a row of totals.
import unicode
import ./power { Power }
import ./roster { Member }
import ./tenths

pub fn lay_out(members: [Member], power: Power) -> Text {
  figures = tenths.round(members.map(member => member.weight), power)
  var rows: List<List<Text>> = [["Member", "Votes", "% of power"]]
  for at, member in members {
    rows.push([member.name, "{member.weight}", power_cell(figures[at], power.is_powerless(at))])
  }

  votes = members.sum(member => Int(member.weight))
  percent = if power.total.is_zero() { "-" } else { percent_text(figures.sum()) }
  rows.push(["Total", "{votes}", percent])
  unicode.format_table(rows, [:left, :right, :right])
}

// A little power and no power mustn't look alike.
fn power_cell(figure: Int, is_powerless: Bool) -> Text {
  if is_powerless { "powerless" } else if figure == 0 { "<0.1" } else { percent_text(figure) }
}

fn percent_text(figure: Int) -> Text { "{figure / 10}.{figure % 10}" }
