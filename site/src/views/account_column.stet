import extra/data_table
import ../household

// A table shows the account only if there are several.
pub fn without_sole_account(columns: [data_table.Column]) -> List<data_table.Column> {
  columns.filter(it => it.field != "account" or household.has_several_accounts)
}
