import tasks

// The interface copies the app at every key. A copy of these steps would take many megabytes.
test "a key copies none of a million steps, and they can all be forgotten at once" {
  var played = App.new(1)
  for _ in 0..500_000 {
    played.apply(:to_last)
    played.apply(:to_first)
  }

  start = tasks.isolated(limits: tasks.Limits { memory: 256 << 10 }, () => {
    var draft = copy played
    draft.apply(:slide(1))
    draft.take_back()
    draft.take_back()
    draft.game.folding.setting.start
  })

  expect start == 5808
  played.take_up(App.new(1))
  expect played.steps.latest is none
}
