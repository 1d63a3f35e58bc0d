fn lasting(lengths: [ActivityMinutes]) -> List<Activity> {
  lengths.map(minutes => Activity { title: "Task", minutes })
}

expect Timeline(50, lasting([10, 35, 5])).activities == lasting([10, 35, 5])
expect Timeline(1, lasting([1])).period_minutes == 1
expect Timeline(1_440, lasting(List.filled(1_440, 1))).activities.size == 1_440

expect Timeline(50, lasting([10, 41])) fails Misfit.over(1)
expect Timeline(50, lasting([10, 39])) fails Misfit.short(1)
expect Timeline(50, lasting([])) fails Misfit.short(50)

// The first activities fill the period, and more follow.
expect Timeline(50, lasting([25, 25, 7])) fails Misfit.over(7)
expect Timeline(50, lasting([1_000_000, 1_000_000])) fails Misfit.over(1_999_950)
