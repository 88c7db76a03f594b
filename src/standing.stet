// Works out where one apprentice stands. Nothing is kept from one run to the next, so the answer
// depends only on what the records say now.
import ./apprentice { Apprentice }
import ./earnings
import ./pay { Balance, Ledger }
import ./program { Program, Step }
import ./raises { Milestones }
import ./units { Day }

// `steps` has every step of the wage table, whether it's been reached or not.
pub data Standing { steps: List<(Step, Milestones)>, ledger: Ledger, balance: Balance }

pub fn assess(program: Program, apprentice: Apprentice, today: Day) -> Standing {
  steps = program.steps.map(
    step => (step, raises.milestones(program.categories, step, apprentice, today))
  )
  shifts = earnings.shifts(program, apprentice, today)
  ledger = pay.ledger(shifts, apprentice.paychecks, apprentice.start, today)
  balance = pay.balance(ledger.periods, apprentice.back_pay)
  Standing { steps, ledger, balance }
}
