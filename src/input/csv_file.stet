// Reads a CSV file that has a header.
import csv
import ../activity { Action }
import ../input { Contents }
import ../warnings { QuoteWatch }
import ./account_ids { AccountCheck }
import ./cells
import ./headings { Name }
import ./layout { Field, InputError, Layout, by_field, line_error }
import ./separators

pub fn parse(text: Str, layout: Layout) -> Contents {
  // The first is the header.
  claim if succeeds { result.actions.size == record_count(layout, text) - 1 }
  claim if succeeds { cells.has_no_stand_ins(layout, result.actions) }

  separator = separators.find(layout, text)
  var rows = csv.reader(text, separator), actions = List<Action>()
  if not rows.next() { fail InputError { message: "the file is empty" } }
  header = rows.row.map(heading => Name(heading))
  positions = by_field(field => layout.positions_for(field, header))
  layout.check_columns(field => not positions.at(field).is_empty())
  account_columns = all_account_columns(layout, header)
  var accounts = AccountCheck()
  for column in account_columns { accounts.note_column(column.name) }

  var quotes = QuoteWatch()
  quotes.note_row(rows.row, separator, rows.line)
  while rows.next() {
    invariant 1 + actions.size + csv.table_of(rows.remaining(), rows.separator_byte()).size
      == record_count(layout, text)

    if rows.row.size != header.size {
      problem = "it has {rows.row.size.with_noun("cell", "cells")}, and the header {header.size}"
      fail line_error(rows.line, problem)
    }

    quotes.note_row(rows.row, separator, rows.line)
    if accounts.has_both_kinds() {
      filled = account_columns.first_where(it => cells.has_value(layout, :account, rows.row[it.at]))
      if filled is some(column) { accounts.note_value(column.name, rows.line) }
      accounts.refuse_if_unclear()
    }

    row = by_field(field => best_cell(layout, field, rows.row, positions.at(field)))
    actions.push(cells.parse_action(layout, row, rows.line))
  }

  Contents { actions, quotes }
}

data Column { name: Text, at: Int }

// Lists the columns under each of the account's names, though only the first name's are read.
fn all_account_columns(layout: Layout, header: [Name]) -> List<Column> {
  layout.names_for(:account).flat_map(name => {
    positions =
      headings.column_positions(header, Name(name), is_given: layout.columns.has(:account))
    positions.map(at => Column { name, at })
  })
}

// Picks the first of those cells that has a value, if any has.
fn best_cell(layout: Layout, field: Field, row: [Text], positions: [Int]) -> Str {
  if positions is [only] { return row[only] }
  for at in positions {
    if cells.has_value(layout, field, row[at]) { return row[at] }
  }

  ""
}

pub spec fn record_count(layout: Layout, text: Str) -> Int {
  csv.table_of(csv.without_bom(text, true), separators.find(layout, text)).size
}
