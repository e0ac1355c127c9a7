// The command line as a whole. The other tests that run the real main on a simulated machine are in
// scenes/, with a file for each subject. Their helpers are in museum.tests and interrupting.tests.
import server/scenarios { run_command }
import ./scenes/museum { failed, with_museum }

test "what can't be read is a failure" with scenarios {
  with_museum("85.1.jpg", "85.1>85.2", () => {
    expect run_command("plan m x.csv") == failed(2, ["x.csv: no such file or folder"])
    expect run_command("plan x c.csv") == failed(2, ["x: no such file or folder"])
    expect run_command("plan m").exit_code == 2
  })
}
