// The rows that can be painted, and the inks that each one takes.
import time { Date }
import ./rules/household { Ink }
import ./rules/night { Night }
import ./rules/plan { Adult }
import ./rules/row { Run }
import ./store
import ./words

pub type Lane = night(Date) | duty | place(Adult) | feeds

pub fn Lane.inks(self) -> List<Ink> {
  match self {
    :night(date) => [:baby(date, :awake), :baby(date, :feeding), :baby(date, :asleep)]
    :duty => [:duty(:first), :duty(:second), :duty(none)]
    :place(adult) => [:place(adult, :in_bed), :place(adult, :up), :place(adult, :away)]
    :feeds => [:only_feeder(:first), :only_feeder(:second), :only_feeder(none)]
  }
}

pub fn title(lane: Lane) -> Text {
  match lane {
    :night(date) => "Night of {words.day(date)}"
    :duty => "Who is on duty"
    :place(adult) => "Where {store.name(adult)} is"
    :feeds => "Who can give a feed"
  }
}

// What's painted on a lane now.
pub fn runs(lane: Lane) -> List<Run<Ink>> {
  match lane {
    :night(date) => {
      night: Night = store.household.nights.get(date) else return []
      row.runs(night.baby.map(baby => Ink.baby(date, baby)))
    }
    :duty => row.runs(store.plan.duty.map(adult => Ink.duty(adult)))
    :place(adult) => row.runs(store.plan.places.of(adult).map(place => Ink.place(adult, place)))
    :feeds => row.runs(store.plan.only_feeder.map(adult => Ink.only_feeder(adult)))
  }
}

pub fn label(ink: Ink) -> Text {
  match ink {
    :baby(_, :awake) => "Awake"
    :baby(_, :feeding) => "Feeding"
    :baby(_, :asleep) => "Asleep"
    :duty(some(adult)) => store.name(adult)
    :duty(none) => "Nobody"
    :place(_, :in_bed) => "In bed"
    :place(_, :up) => "Up"
    :place(_, :away) => "Away"
    :only_feeder(some(adult)) => "Only {store.name(adult)}"
    :only_feeder(none) => "Either"
  }
}

pub fn classes(ink: Ink) -> Literal {
  match ink {
    :baby(_, :awake) => "awake"
    :baby(_, :feeding) => "feeding"
    :duty(some(:first)) => "on-duty first"
    :duty(some(:second)) => "on-duty second"
    :duty(none) => "nobody"
    :place(:first, :in_bed) => "in-bed first"
    :place(:second, :in_bed) => "in-bed second"
    :place(_, :away) => "away"
    :only_feeder(some(:first)) => "only first"
    :only_feeder(some(:second)) => "only second"
    :baby(_, :asleep) | :place(_, :up) | :only_feeder(none) => "blank"
  }
}
