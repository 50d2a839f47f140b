// A row's only named guest is its host, and companions don't come without their host. So a number
// that's smaller than the row can say who is coming, if the rest of the household leaves no choice.
import ./invitation { Guest }

pub data Household {
  guests: [Guest],
  may_lack_names: Bool,  // It may turn out to have more named guests.
  is_unsure: Bool,       // It may turn out to have more people of any kind.
}

// Nobody else in the household is named, or invited while the host isn't. If the number leaves room
// for any of them, the import says the same of each.
pub spec fn is_only_reading(guests: [Guest], host: Size, coming: Int) -> Bool {
  every place in guests {
    if place.person != host {
      not place.is_named and every other in guests {
        if other.person == host {
          other.events.size > 0 or place.events.size == 0
        } else {
          coming == 1 or (other.is_child == place.is_child and other.events == place.events)
        }
      }
    }
  }
}

// Whether it takes no guess to say that `coming` people are the host and some of the row's places.
// `host` is a person. Any other named guest is invited in their own right, so may be the one
// coming.
pub fn Household.leaves_no_choice(self, host: Size, coming: Int) -> Bool {
  claim result
    == (is_only_reading(@guests, host, coming)
      and not @may_lack_names
      and (coming == 1 or not @is_unsure))

  others = @guests.filter(guest => guest.person != host)
  is_host_left_out = @guests.any(guest => guest.person == host and guest.events.is_empty())
    and others.any(guest => not guest.events.is_empty())
  if @may_lack_names or others.any(guest => guest.is_named) or is_host_left_out { return false }
  coming == 1 or (not @is_unsure and others.all(place => are_alike(place, others[0])))
}

fn are_alike(a: Guest, b: Guest) -> Bool { a.is_child == b.is_child and a.events == b.events }
