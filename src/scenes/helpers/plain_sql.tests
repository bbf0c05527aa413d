// Statements that a scene sends straight to the database, behind the server's back.
import sql
import server/db { Db }
import server/scenarios { wait }
import server/test_db

pub fn run_sql(statement: sql.Statement) {
  with db.Pool = db.new_pool(), Db = test_db.of_scene() {
    db.transaction(tx => tx.execute(statement))
  }
}

// Takes the locks that these statements take, and keeps them for two seconds.
fn hold_locks(statements: [sql.Statement]) {
  with db.Pool = db.new_pool(), Db = test_db.of_scene() {
    db.transaction_no_retry(tx => {
      for statement in statements { tx.execute(statement) }
      wait(2s)
    })
  }
}

// For two seconds, no line can be added to a statement.
pub fn hold_up_lines() { hold_locks(["lock table line in share mode"]) }

// For two seconds, no sheet or account can be written. Tokens can still be changed.
pub fn hold_up_changes() {
  hold_locks([
    "lock table sheet in share mode",
    "alter sequence account_id_seq cache 1",  // This locks the sequence.
  ])
}
