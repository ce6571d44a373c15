// Builds models from compact text, for the tests in this folder.
import analogy { Model }
import ../core/samples { row }

// The first line names the slots, and each of the others is an example.
pub fn learned(lines: [Text]) -> Model {
  analogy.learn(row(lines[0]), lines[1..].map(line => row(line)))
}
