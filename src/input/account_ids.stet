// An `account_id` often names a company, so it stands for a person only in a file with no user IDs.
// In any other, a row that has just an `account_id` is refused. Ignoring that ID could merge two
// accounts on one device, and using it could merge colleagues.
import ./layout { line_error }

const account_id = "account_id"

// A reader tells this what it finds under each of the account's names, in `Layout.names_for`.
pub type AccountCheck {
  has_user_ids: Bool = false,
  has_account_ids: Bool = false,
  first_account_id_line: Int? = none,
}

pub fn AccountCheck.new() -> AccountCheck { AccountCheck {} }

// The file has a column or a key for this name, even if it's empty.
pub fn AccountCheck.note_column(edit self, name: Str) {
  if name == account_id { @has_account_ids = true } else { @has_user_ids = true }
}

pub fn AccountCheck.has_both_kinds(self) -> Bool { @has_user_ids and @has_account_ids }

// This is the first name under which the row on `line` has a value.
pub fn AccountCheck.note_value(edit self, name: Str, line: Int) {
  if name == account_id and @first_account_id_line is none { @first_account_id_line = line }
}

pub fn AccountCheck.refuse_if_unclear(self) {
  if @has_both_kinds() and @first_account_id_line is some(line) {
    problem = "it has an {account_id} but no user ID."
      + " Use --account-column to say which of them stands for one person"
    fail line_error(line, problem)
  }
}
