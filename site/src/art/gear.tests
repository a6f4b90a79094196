// The llama draws her own socks and tassels, since they move with her legs and ears.
test "everything that's strapped or loaded is drawn once" {
  drawn = behind + on_body + on_head + [Step.socks, :tassels]
  for step in Step.all {
    expected = if step.kind is :strapping | :loading { 1 } else { 0 }
    expect drawn.count(other => other == step) == expected
  }
}
