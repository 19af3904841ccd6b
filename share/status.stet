// How far a reservation has got. A customer cancels, and a seller puts back.
pub table Status | label: Str {
  asked          | "Reserved"
  ready          | "Ready to collect"
  collected      | "Collected"
  canceled       | "Canceled"
  put_back       | "Put back by the shop"
}

// An open reservation holds a copy.
pub fn Status.is_open(self) -> Bool { self is :asked | :ready }
