// The rows that a close saves for one contract.
import json { Json }
import sql { Row }
import time { Date, YearMonth }
import ./balance { Balance, Figures }
import ./contract { Contract, losses }
import ./billing

pub data ClosedContract is Row {
  month: YearMonth,
  contract_id: Int,
  price_cents: Int,
  figures: Figures,
}

pub data LineFigures is Json, Row {
  line: Int,
  share_cents: Int,
  work_counted: Int,
  earned_in_month_cents: Int,
  earned_cents: Int,
}

pub data ClosedLine is Row {
  month: YearMonth,
  contract_id: Int,
  figures: LineFigures,
  first_day_counted: Date?,
}

// One that isn't listed still counts in the month's totals, but its rows aren't saved.
pub data Closing { contract: ClosedContract, lines: List<ClosedLine>, is_listed: Bool }

pub fn close(month: YearMonth, contract_id: Int, before: Contract) -> Closing {
  require before.last_close is not some(last) or last.last_day < month.last_day()
  spec last_day = month.last_day()
  claim result.contract.month == month and result.contract.contract_id == contract_id
  claim result.lines.size == before.lines.size
  claim every i, row in result.lines {
    row.month == month
      and row.contract_id == contract_id
      and row.figures.line == i + 1
      and row.figures.share_cents == before.lines[i].share_cents
      and row.figures.work_counted == before.lines[i].promise.counted_by(last_day)
      and row.figures.earned_cents == before.lines[i].earned_by(last_day)
      and row.figures.earned_in_month_cents
        == row.figures.earned_cents - before.lines[i].closed.earned_cents
  }

  claim every i, line in before.lines {
    if line.promise.terms.needs_sign_off and not line.promise.is_signed_off_by(last_day) {
      result.lines[i].figures.earned_cents == 0
        and result.lines[i].figures.earned_in_month_cents == 0
    }
  }

  // The contract's row agrees with those of its lines.
  spec of_contract = result.contract.figures
  claim result.contract.price_cents == result.lines.sum(row => row.figures.share_cents)
  claim of_contract.balance.earned_cents == result.lines.sum(row => row.figures.earned_cents)
  claim of_contract.earned_in_month_cents
    == result.lines.sum(row => row.figures.earned_in_month_cents)
  claim of_contract.taken_back_in_month_cents
    == result.lines.sum(row => max(-row.figures.earned_in_month_cents, 0))
  claim of_contract.balance.billed_cents == billing.total_by(before.billing.invoices, last_day)
  claim of_contract.billed_in_month_cents
    == of_contract.balance.billed_cents - before.billed_in_closed_months()
  claim of_contract.balance == Balance.of(
    before.price_cents, of_contract.balance.earned_cents, of_contract.balance.billed_cents,
  )

  // Leaving a contract off the list hides nothing, and its older rows still say where it stands.
  claim result.is_listed
    or of_contract.balance == Balance.of(
      before.price_at_last_close(),
      before.earned_in_closed_months(),
      before.billed_in_closed_months(),
    )

  claim result.is_listed
    or (of_contract.balance.earned_cents == before.price_cents == of_contract.balance.billed_cents
      and of_contract.balance.billed_cents == before.billed_in_closed_months()
      and every i, row in result.lines {
        row.figures.earned_in_month_cents == 0
          and row.figures.work_counted == before.lines[i].closed.done
      })

  var after = copy before
  figures = after.close(month.last_day())
  lines = List.filled_by(after.lines.size, at => {
    line = after.lines[at]
    of_line = LineFigures {
      line: at + 1,
      share_cents: line.share_cents,
      work_counted: line.closed.done,
      earned_in_month_cents: line.closed.earned_cents - before.lines[at].closed.earned_cents,
      earned_cents: line.closed.earned_cents,
    }

    ClosedLine { month, contract_id, figures: of_line, first_day_counted: line.first_day_counted }
  })

  prove lines.map(row => max(-row.figures.earned_in_month_cents, 0))
    == losses(before.lines, after.lines)

  Closing {
    contract: ClosedContract { month, contract_id, price_cents: after.price_cents, figures },
    lines,
    // Readers and the next close go by a contract's latest rows, so one that has moved needs new
    // ones.
    is_listed: after.lines != before.lines
      or after.price_cents != before.price_at_last_close()
      or not figures.is_settled(),
  }
}
