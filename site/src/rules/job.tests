import ./length { mm }
import ./samples { sample }

test "a sound joint is approved, and each wrap gets its sheets" {
  expect approve(sample(), :a4)?.sheet_count(saves_paper: false) == 10
  expect approve(sample(), :a3)?.sheet_count(saves_paper: false) == 5
}

test "a broken margin or a misfit is refused" {
  var near_edge = sample(), thin = sample()
  near_edge.joint.pegs[0].down = 56 * mm
  thin.beam.thickness = 140 * mm
  expect approve(near_edge, :a4) is none
  expect approve(thin, :a4) is none
  expect reasons_to_refuse(near_edge, :a4) == [:breach(:near_edge(0, :tenon_top))]
  expect reasons_to_refuse(thin, :a4) == [:misfit(:beam_too_small)]
  expect reasons_to_refuse(sample(), :a4).is_empty()
}
