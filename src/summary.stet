// The report on everyone: tables of raises, of rate changes and of back pay.
import unicode
import ./apprentice { Apprentice }
import ./program { Program }
import ./runs { rate_changes }
import ./standing { Standing }
import ./units { Day, Usd, date_text, figure }

pub fn summary(program: Program, apprentices: [Apprentice], today: Day) -> Text {
  standings =
    apprentices.map(apprentice => (apprentice.name, standing.assess(program, apprentice, today)))
  changes = changes_section(standings, program)
  "Steps reached by {date_text(today)}\n{steps_table(standings)}{changes}\nBack pay\n{pay_table(standings)}"
}

fn steps_table(standings: [(Text, Standing)]) -> Text {
  var rows: List<List<Text>> = [["Apprentice", "Step", "Rate", "From"]]
  for (name, each_standing) in standings {
    for (step, milestones) in each_standing.steps {
      if milestones.reached() is some(day) {
        rows.push([name, step.name, figure(step.rate), date_text(day)])
      }
    }
  }

  unicode.format_table(rows, [:left, :left, :right])
}

fn changes_section(standings: [(Text, Standing)], program: Program) -> Text {
  var rows: List<List<Text>> = [["Apprentice", "Step", "Was", "Now", "From"]]
  for (name, each_standing) in standings {
    for change in rate_changes(each_standing.runs) {
      rows.push([
        name,
        program.step_name(change.step),
        figure(change.was),
        figure(change.now),
        date_text(change.from),
      ])
    }
  }

  if rows.size == 1 { return "" }
  "\nRate changes from new wage tables\n{unicode.format_table(rows, [:left, :left, :right, :right])}"
}

// What's owed and what's overpaid have separate totals, since one apprentice's overpayment does
// nothing for another's back pay.
fn pay_table(standings: [(Text, Standing)]) -> Text {
  var rows: List<List<Text>> = [
    [
      "Apprentice", "Earned", "Wages paid", "Back pay issued", "Owed", "Overpaid",
      "Awaiting payroll",
    ],
  ]

  var totals = List.filled(rows[0].size - 1, Usd(0))
  for (name, each_standing) in standings {
    amounts = pay_columns(each_standing)
    rows.push(pay_row(name, amounts))
    for at, amount in amounts { totals[at] += amount }
  }

  rows.push(pay_row("Total", totals))
  unicode.format_table(rows, [:left, :right, :right, :right, :right, :right, :right])
}

fn pay_columns(of: Standing) -> List<Usd> {
  balance = of.balance
  awaiting = of.ledger.awaiting?.earned else 0
  [
    balance.earned,
    balance.wages_paid,
    balance.back_pay_issued,
    balance.owed,
    balance.overpaid,
    awaiting,
  ]
}

fn pay_row(label: Str, amounts: [Usd]) -> List<Text> {
  [Text(label)] + amounts.map(amount => figure(amount))
}
