// Works out everything that the report says.
import ./items
import ./ledger { Ledger }
import ./period { Period }
import ./records { Record }

pub data Analysis { period: Period, ledger: Ledger }

pub fn of(cashbook: Record, bank: Record) -> Analysis {
  Analysis { period: period.of(cashbook, bank), ledger: Ledger.new(items.of(cashbook, bank)) }
}
