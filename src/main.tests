// A scene runs the real server beside a real database, on a simulated network and clock. scenes/
// has a file of them for each subject, and scenes/helpers.tests has what they share.
import sql
import server/test_db

// Runs the server beside a database that has run `steps` and then `inserts`. This is here because
// no other file can name `main`.
pub fn serve(steps: [db.Step], inserts: [Sql], scene: fn()) {
  test_db.run(main, steps, inserts: inserts, scene)
}
