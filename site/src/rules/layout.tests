import ./length { inch }
import ./samples { area, point, sample }

test "the housing and the mortise open on the side that the beam enters" {
  expect post_marks(sample(), :far).waste == [
    Waste { area: area(0, 143, 0, 200), cut: :pared(17 * mm) },
    Waste { area: area(40, 78, 20, 190), cut: :mortised(143 * mm) },
  ]
  expect post_marks(sample(), :side).waste.is_empty()
  expect post_marks(sample(), :back).waste.is_empty()
  expect post_marks(sample(), :front) == Marks {
    outline: area(62, 188, 20, 190),
    waste: [Waste { area: area(188, 205, 0, 200), cut: :pared(143 * mm) }],
    holes: [point(138, 65), point(133, 140)],
  }
}

test "on the reference side, the joint is measured into the post" {
  var design = sample()
  design.joint.entry = :reference_side
  design.joint.housing.floor = 15 * mm
  design.joint.housing.runs_across = true
  expect post_marks(design, :far).waste.is_empty()
  expect post_marks(design, :back) == Marks {
    outline: area(15, 141, 20, 190),
    waste: [Waste { area: area(0, 15, 0, 200), cut: :sawn_off }],
    holes: [point(65, 65), point(70, 140)],
  }
}

test "a mortise that reaches the other side is marked there too" {
  var design = sample()
  design.joint.tenon.length = 182 * mm
  expect post_marks(design, :side).waste
    == [Waste { area: area(40, 78, 20, 190), cut: :mortised_through }]
}

test "the beam loses its cheeks, its end and whatever the housing has no room for" {
  neck = Span(-17 * mm - inch, 0)
  expect beam_marks(sample(), :far).waste == [
    Waste { area: Area(Span(143 * mm, 155 * mm), neck), cut: :sawn_off },
    Waste { area: Area(Span(0, 143 * mm), neck), cut: :pared(10 * mm) },
    Waste { area: area(0, 40, 0, 120), cut: :sawn_off },
    Waste { area: area(78, 155, 0, 120), cut: :sawn_off },
    Waste { area: area(0, 155, 120, 140), cut: :sawn_off },
  ]
  expect beam_marks(sample(), :front).holes == [point(65, 47), point(140, 52)]
}

test "without a housing, the beam keeps its full size" (face: Face) {
  var design = sample()
  design.joint.housing.floor = design.post.width
  expect housing_waste(design, face).is_empty()
  expect neck_waste(design, face).all(waste => waste.area.is_empty())
}
