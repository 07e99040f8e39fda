part of replayer

// Who is on duty while the baby sleeps makes no difference to a night.
proof fn only_wakings_matter(night: Night, before: Plan, after: Plan, settling: Pair<Settling>) {
  require after == Plan { ..before, duty: after.duty }
  require every quarter: Quarter {
    night.baby[quarter] is :asleep or before.duty[quarter] == after.duty[quarter]
  }

  claim compare_one(night, before, settling) == compare_one(night, after, settling)

  prove identical(before.care_through(night), after.care_through(night))
}
