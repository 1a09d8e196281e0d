// Width that's owed to a newcomer, or to a source that was raised to its floor. Unlike the rest of
// a plan, it outlasts the period.

import ./ledger { Member }
import ./link { Link }
import ./messages { Width }

// The whole width that a source has yet to be sent, and why.
pub type Owed = nothing | as_newcomer(Width) | for_floor(Width)

pub fn Owed.width(self) -> Width {
  match self {
    :nothing => 0
    :as_newcomer(width) | :for_floor(width) => width
  }
}

// The part that the source doesn't hold yet, which has to come from free width.
pub fn Owed.unheld(self, link: Link) -> Width { max(@width() - link.held, 0) }

// Changes the amount. Nothing is owed once the source has been sent that much, and after that only
// a floor can make it owed more.
pub fn Owed.with_width(self, width: Width, link: Link) -> Owed {
  if width <= link.assigned { return :nothing }
  if self is :as_newcomer(_) { :as_newcomer(width) } else { :for_floor(width) }
}

// What's carried into the next period. The floor may have been lowered since the source was raised.
pub fn Owed.carried_over(self, member: Member) -> Owed {
  if self is :for_floor(width) { @with_width(min(width, member.floor), member.link) } else { self }
}
