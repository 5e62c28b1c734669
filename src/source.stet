// Reads Python source with Python's own ast module. source.py answers the port.
import ./syntax { Statement }

pub data Unreadable { line: Int?, message: Text }

pub port Source {
  statements(source: [u8]) readonly -> List<Statement> fails Unreadable
}
