// How far an order has come.

// An order is `canceled` before it's started, and its portions go back. After that it can only be
// `written_off`, and they don't.
pub table Status | label: Str    | is_open: Bool {
  waiting        | "Waiting"     | true
  making         | "Being made"  | true
  ready          | "Ready"       | true
  picked_up      | "Picked up"   | false
  canceled       | "Canceled"    | false
  written_off    | "Written off" | false
}

// What a cook can move a ticket on to. Canceling has a route of its own.
pub table NextStatus | as_status: Status {
  making             | :making
  ready              | :ready
  picked_up          | :picked_up
}

pub table Status.next(self) -> NextStatus? {
  :waiting => :making
  :making  => :ready
  :ready   => :picked_up
  else     => none
}

pub fn Status.can_be_remade(self) -> Bool { self is :making | :ready }
