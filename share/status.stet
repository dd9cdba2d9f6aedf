// How far an order has come.

// An order is `canceled` before it's started, and its portions go back. After that it can only be
// `written_off`, and they don't.
pub table Status | label: Str    | is_open: Bool {
  waiting        | "Waiting"     | true
  making         | "Being made"  | true
  ready          | "Ready"       | true
  picked_up      | "Picked up"   | false
  canceled       | "Canceled"    | false
  written_off    | "Written off" | false
}

pub table Status.next(self) -> Status? {
  :waiting => :making
  :making  => :ready
  :ready   => :picked_up
  else     => none
}
