import ../carry { Habit, add_up }
import ../example

test "the example's week earns most by following the card, and serves most by always swapping" {
  lineup = example.shop().lineup()
  expect Habit.all.map(habit => add_up(lineup.run(habit))).map(it => (it.earned, it.unserved))
    == [(6840, 15), (6664, 7), (6261, 62)]
}
