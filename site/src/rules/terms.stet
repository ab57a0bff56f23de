// The terms on which she can make a refill trip, and the trips that they allow.
import ./customer { Minute, Shillings }
import ./replay { Absence, TripMinutes }

pub const minutes_between_departures = 15

// What a trip to rebalance takes, and the first and last times that she could set off.
pub data Terms { minutes: TripMinutes, fare: Shillings, earliest: Minute, latest: Minute }
  where earliest <= latest

pub fn Terms.leaving_at(self, leaves: Minute) -> Absence {
  Absence { leaves, minutes: @minutes, fare: @fare }
}

// Either end of the hours pushes the other along, if it passes it.
pub fn Terms.set_earliest(edit self, earliest: Minute) {
  self = Terms { ..self, earliest, latest: max(earliest, @latest) }
}

pub fn Terms.set_latest(edit self, latest: Minute) {
  self = Terms { ..self, earliest: min(@earliest, latest), latest }
}

pub spec fn Terms.allow(self, absence: Absence) -> Bool {
  @earliest <= absence.leaves <= @latest
    and (absence.leaves - @earliest) % 15 == 0
    and absence.minutes == @minutes
    and absence.fare == @fare
}

// The trips that are worth trying.
pub fn Terms.absences(self) -> List<Absence> {
  // There's one each quarter of an hour, for as long as she may leave.
  claim result.size == (@latest - @earliest) / 15 + 1
  claim every at, absence in result {
    absence.leaves == @earliest + 15 * at and absence.minutes == @minutes and absence.fare == @fare
  }

  var absences = List<Absence>()
  for leaves in @earliest..=@latest by minutes_between_departures {
    absences.push(@leaving_at(leaves))
  }

  absences
}
