// The tables that the office reads.
import unicode
import ./account { Standing }

pub fn balances(standings: [(Text, Standing)]) -> Text {
  var rows: List<List<Text>> = [["student", "granted", "spent", "expired", "balance"]]
  for (student, it) in standings {
    rows.push([student, "{it.granted}", "{it.spent}", "{it.expired}", "{it.balance}"])
  }

  unicode.format_table(rows, [:left, :right, :right, :right, :right])
}
