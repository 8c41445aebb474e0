// Runs the real server beside a database, on a simulated network and clock, for the tests in
// scenes/.
import sql
import server/db { Db, Schema }
import server/test_db

pub fn with_server(scene: fn()) { with_saved_data([], scene) }

// The statements are run before the server starts.
pub fn with_saved_data(statements: [Sql], scene: fn()) {
  test_db.run(main, database.Migrations.steps, inserts: statements, scene)
}

// The migrations that the first release had.
const first_release = database.Migrations.steps[..20]

// The statements are run on the first release's tables, which the server then migrates.
pub fn with_data_of_first_release(statements: [Sql], scene: fn()) {
  test_db.run(main, first_release, inserts: statements, scene)
}

// Sends statements that no route would, in one transaction. Returns why the database refused them.
pub fn objection_to(statements: Sql) -> Text? {
  with db.Pool = db.new_pool(), Db = test_db.of_scene() {
    db.transaction(tx => {
      for statement in statements.statements() { tx.execute(db.unchecked(statement)) }
    }) catch e {
      return "{e.detail()}"
    }
  }

  none
}

pub fn breaks(rule: Str, statements: Sql) -> Bool {
  objection_to(statements) is some(reason) and reason.contains(rule)
}
