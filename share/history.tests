import ./point { points_with }

fn move(number: Int, take action: Action) -> Move { Move { number, action, at: Moment.epoch() } }

test "a replay shows each earlier state, and what each move did to the other points" {
  points = points_with([[0, 2], []], withdrawn: [1])
  moves = [
    move(1, :posted([0])),
    move(2, :posted([1])),
    move(1, :attacked(2)),
    move(2, :dropped(1)),
    move(1, :withdrew),
  ]
  states = List.filled_by(6, count => replay(points, moves[..count]))
  expect states.map(state => state.statuses.map(status => Text(status.name[..1])).join(""))
    == ["s", "ds", "sds", "uuu", "dsd", "sws"]
  expect states[5] == Argument(points)
  expect effects(states[1], states[2])
    == [Effect { number: 0, status: :standing }, Effect { number: 1, status: :defeated }]
  expect effects(states[4], states[5])
    == [Effect { number: 0, status: :standing }, Effect { number: 2, status: :standing }]
}
