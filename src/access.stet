// Who is on a connection. Its first line has to be LOGIN, with a role and a token.
import net
import server/auth_throttle
import server/config
import ./parts { Name }

pub type Role = student | printer

pub data Caller { role: Role, name: Name }

pub type Roster { students: config.Tokens, printers: config.Tokens }

pub fn Roster.from_env() -> Roster {
  students = config.tokens_from_env("STUDENTS")
  printers = config.tokens_from_env("PRINTERS")
  if students.overlaps(printers) {
    fail config.exit_error(2, "a token is in both STUDENTS and PRINTERS")
  }

  if (students.names() + printers.names()).any(name => Name.of(name) is none) {
    fail config.exit_error(2, "a name may have 1 to 40 lower-case letters, digits and - _ . +")
  }

  Roster { students, printers }
}

pub fn Roster.printer_names(self) -> List<Text> { @printers.names() }

// Returns none unless the line is a LOGIN with a token of the role that it names.
pub fn Roster.log_in(self, socket: net.Conn, line: Str) -> Caller? {
  [verb, role_name, token] = line.words().list() else return none
  if verb.lower_ascii() != "login" { return none }
  role = try Role.from_name(role_name.lower_ascii())
  tokens = match role {
    :student => @students
    :printer => @printers
  }

  match auth_throttle.verify_token_text(socket, token, tokens) {
    :valid(name) => Caller { role, name: Name.of(name) else panic("from_env checked the names") }
    :invalid | :try_later => none
  }
}
