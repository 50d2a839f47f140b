// A row's only named guest is its host, and companions don't come without their host. So a number
// that's smaller than the row can say who is coming, if the rest of the household leaves no choice.
import ./invitation { Guest }

pub data Household {
  guests: [Guest],
  may_lack_names: Bool,  // It may turn out to have more named guests.
  is_unsure: Bool,       // It may turn out to have more people of any kind.
}

// Whether it takes no guess to say that `coming` people are the host and some of the row's places.
// `host` is a person. Any other named guest is invited in their own right, so may be the one
// coming.
pub fn Household.leaves_no_choice(self, host: Size, coming: Int) -> Bool {
  others = @guests.filter(guest => guest.person != host)
  is_host_left_out = @guests.any(guest => guest.person == host and guest.events.is_empty())
    and others.any(guest => not guest.events.is_empty())
  if @may_lack_names or others.any(guest => guest.is_named) or is_host_left_out { return false }
  coming == 1 or (not @is_unsure and others.all(place => are_alike(place, others[0])))
}

fn are_alike(a: Guest, b: Guest) -> Bool { a.is_child == b.is_child and a.events == b.events }
